@import "stet/look";

@palette { color: #ffc857 }

canvas { width: 900px; height: 590px }
