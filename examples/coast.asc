ncols 4
nrows 3
xllcorner 10.5
yllcorner -3.25
cellsize 0.25
NODATA_value -9999
-9999 20 30 40
-9999 75 70 90
-9999 -9999 5 6
