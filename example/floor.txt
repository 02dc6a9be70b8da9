# Benches of eight, with aisles (~) that people can talk across, and a stairwell (.) in the middle.
A01 A02 A03 A04 ~ A05 A06 A07 A08 ~ A09 A10 A11 A12 ~ A13 A14 A15 A16
B01 B02 B03 B04 ~ B05 B06 B07 B08 ~ B09 B10 B11 B12 ~ B13 B14 B15 B16
~   ~   ~   ~   ~ ~   ~   ~   ~   ~ ~   ~   ~   ~   ~ ~   ~   ~   ~
C01 C02 C03 C04 ~ C05 C06 C07 C08 ~ C09 C10 C11 C12 ~ C13 C14 C15 C16
D01 D02 D03 D04 ~ D05 D06 .   .   . .   .   D11 D12 ~ D13 D14 D15 D16
~   ~   ~   ~   ~ ~   ~   ~   ~   ~ ~   ~   ~   ~   ~ ~   ~   ~   ~
E01 E02 E03 E04 ~ E05 E06 .   .   . .   .   E11 E12 ~ E13 E14 E15 E16
F01 F02 F03 F04 ~ F05 F06 F07 F08 ~ F09 F10 F11 F12 ~ F13 F14 F15 F16
~   ~   ~   ~   ~ ~   ~   ~   ~   ~ ~   ~   ~   ~   ~ ~   ~   ~   ~
G01 G02 G03 G04 ~ G05 G06 G07 G08 ~ G09 G10 G11 G12 ~ G13 G14 G15 G16
H01 H02 H03 H04 ~ H05 H06 H07 H08 ~ H09 H10 H11 H12 ~ H13 H14 H15 H16

standing desk: A01 A04 A08 A12 A13 C01 C16 D05 E12 F01 F16 H04 H05 H09 H13
dual monitors: A03 A04 B07 B10 C14 D02 E15 F03 G06 G11 H13 H14
drawing tablet: A15 A16 B15 B16
step-free access: H01 H08 H16
