COMPACT IMAGING LENS

[0001] FIG. 1 is a section through an {imaging lens 10}. FIGS. 12-14 plot its aberrations at 12,
14 and 16 degrees off axis.

[0002] A {front element 12} faces a {stop 14}. A {middle element 16}, a {field element 22} and a
{rear element 18} follow it in a {barrel 20}. The front element 12 is 12 mm across, and has a
{convex face 12a} and a {concave face 12b}. The faces 12a-12b are coated for 450 to 650 nm.

[0003] The stop 14 has 12 blades, and closes from f/2 to f/16. Elements 16-18 have an Abbe number
between 20 and 40. To focus, the barrel 20 moves the field element 22 by 1.4 mm (see FIG. 12A).

Surface  Radius    Thickness  Glass
12       35.2      4.1        N-BK7
14       Infinity  2.0

1. An imaging lens (10) comprising front and rear elements (12, 18) and a stop (14).

2. The imaging lens (10) of claim 1, wherein the elements (16-18) are 14-16 mm apart.
