# A made-up field. The target is about 30 arcseconds from a star that's 400,000 times as bright.
name, ra, dec, magnitude
quasar, 83.617976, 21.992222, 21.0
glare, 83.618125, 22.000556, 7.0
second, 83.604494, 21.983333, 9.0
third, 83.579028, 22.012500, 10.2
field-1, 83.586278, 21.974784, 17.8
field-2, 83.566695, 22.002591, 20.5
field-3, 83.565571, 22.000537, 22.0
field-4, 83.594831, 21.968934, 21.9
field-5, 83.594120, 22.023606, 21.8
field-6, 83.578442, 22.009204, 13.8
field-7, 83.606006, 21.992538, 13.4
field-8, 83.564681, 22.025889, 21.0
field-9, 83.572290, 21.972396, 20.9
field-10, 83.624624, 21.976941, 18.6
field-11, 83.610821, 21.990784, 19.0
field-12, 83.565944, 21.968193, 21.5
field-13, 83.614052, 21.994771, 20.9
field-14, 83.606665, 21.996619, 21.0
field-15, 83.622930, 22.014372, 21.3
field-16, 83.605797, 22.001820, 14.9
field-17, 83.617872, 21.984684, 13.3
field-18, 83.570250, 21.994087, 16.5
field-19, 83.572892, 21.999203, 22.0
field-20, 83.613103, 22.019108, 18.7
field-21, 83.629248, 21.986548, 17.3
field-22, 83.607351, 22.005770, 19.8
field-23, 83.626482, 22.032116, 19.7
field-24, 83.612787, 21.968271, 17.2
field-25, 83.611460, 22.035612, 15.7
field-26, 83.583221, 21.991752, 17.6
field-27, 83.562810, 21.997234, 21.6
field-28, 83.570174, 21.968147, 16.4
field-29, 83.571128, 21.981772, 20.3
field-30, 83.628932, 21.969709, 19.9
field-31, 83.603851, 22.027689, 15.7
field-32, 83.628352, 21.983997, 20.1
field-33, 83.588999, 22.027747, 13.7
field-34, 83.572809, 21.976616, 21.4
field-35, 83.579228, 21.998914, 18.5
field-36, 83.581519, 21.964185, 20.1
field-37, 83.589816, 22.004791, 13.7
field-38, 83.614838, 22.001119, 18.2
field-39, 83.613725, 21.967788, 14.6
field-40, 83.621808, 22.027048, 16.0
field-41, 83.591617, 21.992704, 21.8
field-42, 83.610460, 21.968385, 21.9
field-43, 83.577314, 21.975611, 20.7
field-44, 83.565148, 21.963906, 21.7
field-45, 83.568956, 21.990150, 22.0
field-46, 83.629158, 22.008238, 21.7
field-47, 83.580702, 21.988978, 20.5
field-48, 83.570622, 22.025201, 13.1
field-49, 83.597351, 21.998833, 21.9
field-50, 83.569013, 21.988635, 21.2
field-51, 83.625616, 21.975548, 22.0
field-52, 83.635129, 22.002041, 21.7
field-53, 83.603363, 21.965842, 19.1
field-54, 83.637272, 22.026240, 17.3
field-55, 83.581392, 21.990373, 21.6
field-56, 83.621182, 22.002354, 16.3
field-57, 83.586732, 21.979997, 15.8
field-58, 83.637773, 22.025468, 15.9
field-59, 83.624796, 22.017324, 21.4
field-60, 83.601374, 21.989568, 22.0
field-61, 83.563229, 21.984069, 21.2
field-62, 83.614996, 22.032971, 19.9
field-63, 83.634041, 22.035247, 13.7
field-64, 83.589456, 21.979811, 21.4
field-65, 83.576375, 21.978649, 18.1
field-66, 83.631182, 22.024587, 19.6
field-67, 83.611916, 22.021641, 21.9
field-68, 83.612509, 22.029595, 16.2
field-69, 83.619484, 21.998413, 21.6
field-70, 83.622522, 21.987904, 16.0
