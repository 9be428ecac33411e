
246464744 25010 17 2 4803
