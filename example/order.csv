model,finish,quantity,price
Hue bed,oak,2,240
Hue bed,walnut,1,275.50
Sapa wardrobe,walnut,2,610
