Survey     240 x 160 cells of 1.00 m from 512000.000 E, 4180000.000 N
Footprint  30,800 m², with cover checked on 1,300 m²
Limits     slope 3H:1V, cover 30 cm, tolerance 5 cm

Overfill: 1 area, 698 m², 350.23 m³
       Easting     Northing  Area m²  Depth m  Volume m³
O1  512079.500  4180080.500      698     1.43     350.23

Steep faces: 1 area, 1,200 m², 991.35 m³
       Easting     Northing  Area m²  Depth m  Volume m³
S1  512112.500  4180018.500    1,200     1.81     991.35

Thin cover: 1 area, 142 m², 9.72 m³
       Easting     Northing  Area m²  Depth m  Volume m³
C1  512165.500  4180095.500      142     0.18       9.72

Hollows: 1 area, 129 m², 29.01 m³
       Easting     Northing  Area m²  Depth m  Volume m³
H1  512159.500  4180065.500      129     0.61      29.01  spills at 210.27 m over 512160.500 E, 4180055.500 N

Spikes set aside: 1 area, 24 m², 76.91 m³
       Easting     Northing  Area m²  Depth m  Volume m³
X1  512121.500  4180104.500       24     3.26      76.91  possibly a vehicle or noise

Unsurveyed: 1 area, 96 m²
       Easting     Northing  Area m²
U1  512200.500  4180123.500       96

Change since  Compared m²  Raised m³  Lowered m³  Raised beyond footprint m³
earlier.asc        30,680  15,316.41      418.37                       20.50

Not listed: 24 areas within the tolerance.
Result: 4 violations.
