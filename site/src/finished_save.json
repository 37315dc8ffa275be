{"game":{"pattern":"short","rival":"vera","seed":3,"shots":[{"board":17,"angle":236,"speed":17,"spin":-325},{"board":17,"angle":237,"speed":17,"spin":-325},{"board":17,"angle":236,"speed":17,"spin":-325},{"board":17,"angle":238,"speed":17,"spin":-325},{"board":17,"angle":236,"speed":17,"spin":-325},{"board":20,"angle":-92,"speed":18,"spin":0},{"board":17,"angle":248,"speed":17,"spin":-325},{"board":17,"angle":236,"speed":17,"spin":-325},{"board":20,"angle":48,"speed":18,"spin":0},{"board":17,"angle":269,"speed":17,"spin":-325},{"board":20,"angle":-140,"speed":18,"spin":0},{"board":17,"angle":236,"speed":17,"spin":-325},{"board":20,"angle":0,"speed":18,"spin":0},{"board":17,"angle":293,"speed":17,"spin":-325},{"board":20,"angle":142,"speed":18,"spin":0},{"board":17,"angle":236,"speed":17,"spin":-325},{"board":20,"angle":0,"speed":18,"spin":0},{"board":17,"angle":310,"speed":17,"spin":-325},{"board":17,"angle":236,"speed":17,"spin":-325},{"board":20,"angle":48,"speed":18,"spin":0},{"board":17,"angle":322,"speed":17,"spin":-325},{"board":17,"angle":236,"speed":17,"spin":-325},{"board":20,"angle":0,"speed":18,"spin":0},{"board":17,"angle":340,"speed":17,"spin":-325},{"board":17,"angle":236,"speed":17,"spin":-325},{"board":20,"angle":0,"speed":18,"spin":0},{"board":20,"angle":332,"speed":17,"spin":-325},{"board":20,"angle":-45,"speed":18,"spin":0},{"board":17,"angle":236,"speed":17,"spin":-325},{"board":20,"angle":0,"speed":18,"spin":0},{"board":23,"angle":289,"speed":17,"spin":-325},{"board":20,"angle":-118,"speed":18,"spin":0},{"board":23,"angle":311,"speed":17,"spin":-325}],"leaves":[[],[],[],[],[4,7],[],[],[3,6,7],[7],[7],[],[5,9],[],[10],[],[5],[],[],[3,5,6,9,10],[],[],[1,3,5,6,10],[6,10],[],[1,3,6],[6],[8],[],[1,3,8,10],[10],[4,7],[],[10]]},"best_score":164,"is_muted":true}
