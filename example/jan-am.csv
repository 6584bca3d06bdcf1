track,frame,left_nose_x,left_nose_y,right_nose_x,right_nose_y,left_tail_x,left_tail_y,right_tail_x,right_tail_y,left_mid_x,left_mid_y,right_mid_x,right_mid_y
1,10,878.7,766.9,740.6,770.5,360.8,842.6,234.1,840.2,614.2,803.1,483.0,806.0
2,20,738.7,616.3,608.0,618.8,226.7,566.2,104.1,565.2,483.5,591.4,355.3,590.5
3,30,994.7,251.0,756.6,247.8,263.9,95.4,26.7,96.8,629.7,177.2,392.0,174.1
4,40,725.0,163.2,595.7,163.2,277.3,227.5,165.1,230.2,498.5,197.5,374.9,197.7
5,50,981.5,608.2,742.9,608.6,284.3,567.6,102.3,568.0,601.2,583.7,393.7,584.1
6,60,961.9,279.0,766.8,277.0,372.7,206.7,202.4,208.0,651.8,242.2,469.7,241.2
7,70,1128.7,146.6,949.3,141.8,446.7,114.0,263.5,114.3,787.2,133.1,604.4,130.1
8,80,1104.6,70.8,920.3,64.3,479.0,176.5,332.8,175.8,765.8,130.9,599.4,127.8
9,90,883.7,510.2,755.8,510.4,396.5,486.5,259.4,487.0,634.7,496.4,519.0,495.9
10,100,852.5,634.1,739.7,637.7,439.5,720.8,326.6,721.0,648.9,676.2,533.4,677.6
11,110,1201.2,89.9,1059.4,81.4,617.2,76.3,471.9,75.7,880.5,123.2,755.3,119.6
12,120,1200.0,189.3,1049.9,184.0,682.5,301.1,478.2,300.8,961.1,240.9,785.7,236.6
13,130,778.8,762.4,633.4,764.6,239.6,732.1,70.0,731.3,527.0,746.9,369.4,747.3
14,140,608.2,352.9,492.3,352.0,131.5,505.1,5.9,504.7,382.3,424.8,261.8,426.1
15,150,1067.3,735.3,952.9,738.7,588.5,813.0,443.8,815.0,841.8,770.0,713.1,771.8
16,160,1052.9,551.9,935.8,553.3,596.1,364.9,451.6,364.1,836.9,464.4,705.0,463.6
17,170,1276.5,865.9,1123.7,875.9,711.7,688.6,557.6,690.7,985.4,774.6,829.7,778.1
18,180,1033.7,789.1,814.9,791.2,301.6,703.8,99.3,703.0,656.0,739.9,446.3,743.6
19,190,1086.8,437.3,902.2,436.8,529.6,449.5,396.1,447.1,774.6,442.9,618.2,443.1
20,200,894.7,710.3,760.3,713.7,390.2,732.2,276.9,732.6,630.8,719.7,506.0,722.9
21,210,904.6,274.2,754.6,271.2,295.9,300.5,161.3,301.4,589.8,288.6,447.1,288.7
22,220,1053.6,449.0,944.0,448.6,602.1,448.4,483.4,448.1,831.1,448.7,714.3,448.2
23,230,766.8,938.3,586.6,942.2,152.8,943.0,21.2,938.2,435.2,939.6,280.3,937.5
24,240,935.6,89.3,766.9,84.3,292.9,87.0,70.4,86.4,647.4,91.5,452.9,89.0
25,250,1159.7,18.6,979.2,11.2,447.0,38.4,265.3,38.3,798.8,33.0,616.3,29.8
26,260,914.4,512.8,774.2,513.3,449.5,473.3,336.5,472.0,668.0,492.3,538.8,491.9
27,270,769.7,882.3,561.9,886.0,170.6,774.2,24.2,772.2,440.8,818.6,263.2,818.9
28,280,755.0,168.2,639.8,166.6,299.0,49.4,152.5,52.3,546.5,115.1,416.6,116.1
29,290,930.3,528.6,792.1,528.6,402.7,417.1,282.3,415.4,657.4,468.4,524.5,471.2
30,300,1198.2,598.3,1075.4,600.5,613.7,673.7,452.3,674.1,924.0,632.2,779.8,633.6
31,310,1273.3,902.4,1128.5,912.4,694.7,836.5,541.6,838.3,978.9,866.1,826.7,871.2
32,320,1206.0,570.1,987.9,571.4,392.8,496.9,142.8,497.6,813.3,534.8,582.1,535.1
33,330,1274.0,704.2,1126.0,709.0,624.4,595.5,445.2,596.6,960.7,650.1,794.7,652.0
34,340,858.9,612.5,739.9,613.7,427.4,602.7,312.2,603.8,643.0,607.0,523.0,608.3
35,350,1048.4,828.3,938.0,834.3,566.5,887.1,431.7,889.2,788.5,830.1,675.1,833.0
36,360,601.7,551.9,480.1,553.5,160.3,459.4,52.5,459.8,378.9,505.1,264.2,504.5
37,370,1227.5,194.5,1059.4,190.1,556.7,259.4,415.0,259.0,863.0,231.5,709.3,230.0
38,380,736.1,667.9,621.3,669.1,228.9,668.2,112.5,663.4,491.4,665.7,373.1,664.7
39,390,978.0,609.2,835.6,612.1,387.9,705.3,205.5,707.0,707.5,654.1,547.0,652.4
40,400,1168.7,240.9,984.5,236.8,384.4,288.7,175.4,288.0,787.7,266.2,591.4,265.3
41,410,1187.8,645.4,989.4,647.1,490.1,652.3,304.6,652.6,824.4,647.4,633.0,647.2
42,420,934.2,692.3,821.4,693.8,447.4,752.3,337.7,751.0,690.7,720.6,576.2,721.5
43,430,1023.4,113.2,883.5,107.0,473.3,99.7,314.5,100.4,755.7,108.3,603.5,106.5
44,440,1014.9,694.9,749.7,697.3,304.8,559.9,111.1,560.4,617.7,618.6,394.1,620.4
45,450,984.8,739.5,828.6,741.7,467.5,615.8,320.2,615.3,722.8,676.0,569.1,676.5
46,460,1147.4,629.1,899.4,631.7,783.0,307.3,329.1,305.3,880.7,502.6,583.6,503.6
47,470,1138.2,871.7,964.0,878.8,455.2,641.9,304.4,643.0,776.9,747.7,612.1,748.4
48,480,957.8,103.4,825.8,99.5,445.5,172.0,322.4,173.6,694.9,141.5,566.1,137.3
49,490,1027.1,402.0,603.1,400.0,219.4,529.6,8.6,529.8,516.1,481.8,226.9,481.5
50,500,1074.6,83.7,924.5,78.5,567.2,14.0,417.6,12.9,815.7,51.0,665.6,46.4
51,510,1093.9,384.2,981.1,383.9,659.3,345.8,503.0,345.6,894.6,368.4,759.9,366.0
52,520,1251.9,763.2,913.2,764.9,456.2,661.7,252.3,662.4,772.5,698.9,515.7,701.5
53,530,1080.3,751.2,870.1,755.2,262.9,609.9,25.1,608.5,688.7,679.7,465.5,681.7
54,540,1116.3,29.5,968.7,22.3,486.3,101.6,359.8,102.5,779.2,72.7,639.7,67.5
55,550,847.4,211.5,735.6,211.2,274.1,255.6,154.6,258.4,570.4,234.7,453.4,234.3
56,560,1010.1,551.0,856.5,552.0,520.4,533.8,406.6,534.0,736.7,541.5,606.0,542.7
57,570,635.3,579.9,474.2,578.8,165.1,511.8,26.5,510.3,439.5,538.5,308.2,537.4
58,580,1103.2,34.1,934.7,26.5,409.4,56.9,223.7,54.8,764.5,47.5,585.8,45.0
59,590,1164.9,68.5,953.1,59.6,410.2,182.2,198.9,181.3,765.5,170.4,587.3,166.0
60,600,1110.9,649.0,879.0,651.4,396.6,584.7,175.2,585.9,743.4,614.8,516.7,617.2
61,610,955.7,127.0,842.9,122.7,490.8,147.2,360.7,149.6,732.5,139.1,609.5,137.3
62,620,885.4,432.9,725.1,432.5,405.8,470.2,279.5,470.1,627.3,452.1,483.4,454.0
63,630,1193.0,858.5,1044.4,864.2,661.3,897.7,507.7,898.8,902.4,844.2,766.4,851.7
64,640,1206.9,763.7,1085.8,771.2,714.1,806.4,564.7,808.6,968.8,782.9,834.4,787.2
65,650,1252.0,136.8,1138.5,130.3,714.0,138.3,594.2,135.6,976.3,139.9,858.6,135.9
66,660,894.8,686.1,774.0,687.8,397.0,675.7,276.5,676.2,646.7,679.5,525.8,679.6
67,670,817.4,536.0,456.2,536.5,340.9,643.1,163.3,640.9,518.4,602.4,272.3,603.7
68,680,910.2,774.3,640.6,776.6,211.0,608.3,22.3,608.1,519.7,677.7,294.4,678.5
69,690,763.1,642.9,648.6,644.5,190.7,526.3,67.5,526.2,491.1,587.2,371.2,587.5
70,700,1021.2,123.1,863.7,116.8,542.6,247.5,418.9,246.1,759.7,192.1,620.2,190.2
71,710,949.3,585.0,800.3,586.7,282.8,551.5,117.1,550.8,630.0,568.3,472.6,569.0
72,720,933.5,200.5,815.7,198.5,473.6,130.6,340.0,130.6,713.4,167.3,585.7,166.7
73,730,1076.2,681.1,842.3,684.3,411.5,778.4,242.7,778.6,705.8,734.4,506.2,735.9
74,740,1149.7,776.9,928.0,780.9,359.7,829.2,64.0,833.5,736.8,762.1,517.7,765.6
75,750,607.9,300.3,471.9,300.8,246.5,439.3,136.4,439.7,418.8,374.3,295.9,374.5
76,760,1062.4,314.3,902.7,310.7,481.2,352.6,353.0,351.5,747.7,335.8,604.1,336.1
77,770,791.6,682.6,660.7,684.6,213.0,762.5,68.2,759.9,516.9,719.4,380.9,719.1
78,780,1169.1,718.2,1029.0,722.3,635.0,694.7,522.3,695.9,877.5,704.8,751.0,707.6
79,790,774.9,372.6,621.4,371.8,239.6,260.3,111.6,260.4,496.7,314.9,355.6,315.1
80,800,1203.5,345.8,1076.9,341.9,729.7,268.0,531.2,266.5,996.2,312.7,836.0,310.1
81,810,1263.4,640.8,1108.8,644.8,674.8,628.5,550.6,629.4,941.0,633.9,799.8,635.4
82,820,1254.6,344.8,1069.6,343.4,674.5,351.7,540.2,348.7,926.6,350.5,770.5,348.9
83,830,1158.3,497.0,998.1,498.0,546.6,580.4,435.1,579.4,810.9,543.3,677.9,544.6
84,840,747.5,362.0,541.6,361.6,226.6,294.2,79.9,295.8,536.6,339.9,388.8,340.8
85,850,842.6,950.4,647.6,953.4,194.8,907.8,8.7,905.1,516.9,924.3,323.0,924.0
86,860,1070.3,539.2,861.5,539.9,380.9,642.3,193.0,642.5,711.9,592.8,512.2,594.0
87,870,922.6,117.8,796.3,113.1,508.0,66.6,348.7,65.2,730.5,95.5,589.2,94.4
88,880,948.3,80.4,816.1,76.1,458.3,70.1,330.8,72.1,701.1,107.7,585.4,105.5
89,890,1119.3,924.7,883.0,930.6,363.1,830.0,159.7,831.6,717.1,869.4,498.6,872.6
90,900,1246.1,373.2,1073.2,370.2,638.8,375.0,485.8,374.1,922.7,374.0,760.5,371.6
