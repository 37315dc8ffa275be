{"game":{"pattern":"house","rival":"rex","seed":3330359800,"shots":[{"board":18,"angle":0,"speed":22,"spin":0},{"board":20,"angle":0,"speed":18,"spin":0},{"board":24,"angle":226,"speed":19,"spin":-450},{"board":20,"angle":-127,"speed":18,"spin":0},{"board":18,"angle":0,"speed":22,"spin":0},{"board":24,"angle":265,"speed":19,"spin":-450},{"board":18,"angle":0,"speed":22,"spin":0},{"board":24,"angle":237,"speed":19,"spin":-450},{"board":20,"angle":-114,"speed":18,"spin":0},{"board":18,"angle":0,"speed":22,"spin":0},{"board":24,"angle":254,"speed":19,"spin":-450}]},"best_score":164,"is_muted":true}
