# Transit Line Color Picker

Chooses colors for a transit map, keeping routes that cross or share track easy to tell apart.
