track,frame,left_nose_x,left_nose_y,right_nose_x,right_nose_y,left_tail_x,left_tail_y,right_tail_x,right_tail_y,left_mid_x,left_mid_y,right_mid_x,right_mid_y
1,10,864.7,355.8,693.3,354.0,289.0,356.3,96.9,357.8,590.7,355.8,408.2,355.7
2,20,823.0,125.5,686.8,124.2,292.1,130.5,172.5,134.7,549.9,131.2,420.8,131.2
3,30,889.2,324.2,702.1,321.3,301.1,459.4,137.7,461.2,584.4,394.4,407.8,394.1
4,40,1063.1,448.1,949.7,446.9,454.7,331.7,277.6,331.3,799.3,397.7,655.3,397.5
5,50,865.4,297.9,742.2,295.1,347.9,507.8,229.3,507.1,605.3,403.2,483.1,403.9
6,60,1278.5,309.4,1061.3,307.2,542.4,549.5,404.7,550.7,844.1,450.0,673.8,450.8
7,70,903.8,296.9,765.1,295.8,358.9,519.0,224.1,516.1,632.1,409.0,493.1,407.7
8,80,1008.5,503.9,860.1,504.4,533.7,331.6,381.8,331.5,770.4,417.5,619.7,417.9
9,90,1228.1,99.1,1119.9,91.4,730.0,73.9,610.8,72.1,977.4,90.3,860.4,83.9
10,100,769.4,183.2,611.7,182.2,205.8,154.4,52.4,156.3,501.8,193.4,361.9,194.4
11,110,767.7,560.5,597.2,559.6,375.7,519.3,254.3,516.9,550.8,536.0,407.0,536.9
12,120,889.6,465.7,694.9,466.1,230.4,509.4,32.6,510.8,566.7,487.6,368.8,488.7
13,130,1198.7,572.1,935.6,572.4,325.5,546.5,107.0,546.1,728.3,556.1,489.6,557.1
14,140,1022.6,672.5,864.3,674.2,474.1,673.9,356.7,672.4,719.9,671.4,584.0,671.0
15,150,1178.8,742.7,969.7,744.5,471.0,790.0,335.4,790.2,768.1,766.9,601.3,768.5
16,160,1165.5,617.3,987.3,619.9,547.2,656.3,303.9,656.7,886.1,633.2,678.3,635.3
17,170,1023.5,751.5,890.2,755.8,536.0,680.0,406.5,679.9,774.1,714.4,642.5,716.0
18,180,1180.4,467.5,884.8,466.8,335.1,220.5,90.4,220.7,722.7,336.4,458.6,335.0
19,190,1268.3,130.6,1145.8,121.4,726.2,25.0,501.7,21.4,1043.9,89.4,875.4,84.1
20,200,673.2,484.3,519.8,485.6,147.8,453.0,21.1,453.3,401.8,467.4,259.3,468.5
