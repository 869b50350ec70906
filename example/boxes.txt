# page left top width height name
2  300 640 800 200  Buyer
2 1350 640 800 200  Seller
