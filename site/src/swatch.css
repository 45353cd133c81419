.swatch { display: block; width: 1.7rem }
