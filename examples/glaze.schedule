# A stoneware glaze firing, with a slow cool.
climb 100/h to 600 hold 20m
climb 150/h to 1,220.7 hold 10m
cool 60/h to 800
