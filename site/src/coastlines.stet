// Rough outlines of the land, each a ring of "longitude,latitude" points. They only have to be good
// enough for a map that's made of dots.

pub const coastlines: List<Text> = [
  // North America, Baffin Island, Greenland, Iceland, Cuba and Hispaniola.
  "-166,68 -156,71 -128,70 -110,68 -95,71 -82,68 -88,64 -94,60 -82,55 -80,51 -77,56 -78,62 -70,60 "
    + "-64,60 -56,52 -66,50 -60,46 -70,43 -75,38 -76,35 -81,31 -79,25 -83,26 -84,30 -94,30 -97,27 "
    + "-97,21 -94,18 -90,21 -86,21 -88,16 -83,15 -83,10 -77,9 -79,7 -85,9 -88,13 -96,15 -105,19 "
    + "-110,25 -110,22 -115,28 -121,34 -124,40 -124,48 -134,58 -147,61 -162,56 -165,62",
  "-88,73 -76,73 -62,67 -66,62 -77,65 -73,68",
  "-58,76 -20,76 -22,70 -40,65 -44,60 -52,64",
  "-24,66 -14,66 -14,64 -22,63",
  "-85,23 -79,23 -74,20 -68,19 -69,17 -78,19",
  // South America.
  "-77,8 -72,12 -62,11 -52,5 -49,0 -40,-3 -34,-7 -39,-14 -41,-22 -48,-26 -53,-34 -58,-39 -65,-42 "
    + "-66,-48 -69,-52 -65,-55 -72,-54 -76,-48 -73,-37 -70,-19 -76,-14 -81,-5 -80,0",
  // Africa and Madagascar.
  "-6,35 10,37 11,33 19,30 22,33 32,31 37,20 43,11 51,12 48,5 39,-5 41,-15 35,-21 35,-25 28,-33 "
    + "19,-35 12,-18 13,-10 9,-1 9,4 4,6 -8,4 -17,13 -17,21 -10,29",
  "49,-12 51,-16 47,-26 43,-24 44,-16",
  // Europe and Asia, and then Scandinavia, Italy, Britain and Ireland.
  "-10,36 -9,43 -1,44 -5,48 4,52 8,57 11,54 21,55 24,59 30,60 38,64 44,68 60,69 70,73 100,76 113,74 "
    + "130,71 150,72 180,69 180,64 164,60 162,55 157,51 156,58 160,61 143,59 136,54 141,52 138,46 "
    + "128,40 130,35 126,34 125,40 118,39 122,37 119,35 122,30 118,24 106,20 110,13 105,8 100,13 "
    + "100,8 104,1 98,8 97,17 94,16 91,23 80,15 80,9 77,7 72,20 66,25 57,26 50,30 48,29 52,24 56,26 "
    + "60,22 54,17 43,12 35,28 34,31 36,37 27,36 26,40 41,41 38,47 31,46 27,41 23,36 19,42 13,46 "
    + "3,43 -2,36",
  "5,58 5,62 15,69 26,71 41,67 33,66 38,64 30,60 21,60 24,66 17,62 19,59 13,55 10,59",
  "8,45 13,45 19,40 15,37 14,41",
  "-6,50 2,51 -2,56 -3,59 -7,58 -4,54",
  "-10,52 -6,52 -6,55 -10,55",
  // Japan, the Philippines, Sumatra, Java, Borneo, Sulawesi and New Guinea.
  "129,31 136,33 141,35 142,41 146,44 141,46 138,38 130,35",
  "119,19 123,19 127,7 122,6",
  "94,6 98,5 107,-3 105,-7 100,-2",
  "105,-6 115,-6 124,-9 106,-9",
  "109,2 117,7 119,4 116,-4 110,-3",
  "119,1 124,1 123,-6 119,-6",
  "131,0 142,-2 151,-11 139,-8",
  // Australia, Tasmania and New Zealand.
  "113,-22 122,-18 130,-12 137,-12 136,-15 140,-18 142,-10 146,-19 154,-27 150,-38 141,-38 131,-31 "
    + "115,-35",
  "144,-40 149,-40 147,-44",
  "172,-35 178,-38 170,-47 166,-45 173,-40",
]
