<!doctype html>
<html lang="en">
<head>
  <meta charset="utf-8">
  <meta name="viewport" content="width=device-width, initial-scale=1">
  <meta name="description" content="Bowl ten frames on a lane whose invisible oil is moved by every ball.">
  <meta name="theme-color" content="#0b0c1c">
  <link rel="icon" href="/icon.svg">
  <title>The Lane Is Changing</title>
  %SCRIPTS%
  %STYLES%
</head>
<body></body>
</html>
