track,frame,left_nose_x,left_nose_y,right_nose_x,right_nose_y,left_tail_x,left_tail_y,right_tail_x,right_tail_y,left_mid_x,left_mid_y,right_mid_x,right_mid_y
1,10,1244.8,130.0,1088.2,123.4,772.6,72.1,527.7,68.2,1039.3,106.8,844.4,102.0
2,20,1183.2,697.9,1023.2,702.2,619.1,731.6,438.7,731.9,906.8,714.2,735.2,714.9
3,30,1031.6,533.7,885.5,534.6,528.2,505.5,403.0,506.2,765.0,517.9,628.4,518.8
4,40,986.4,314.6,803.2,313.3,319.0,330.1,120.5,331.4,662.3,325.3,472.5,323.7
5,50,610.6,714.5,422.6,717.7,130.0,635.8,2.2,631.9,437.8,649.7,304.4,650.5
6,60,1165.4,122.6,1044.7,115.1,763.4,63.9,598.9,60.7,979.2,97.0,837.8,91.5
7,70,1063.4,760.0,863.2,763.9,308.1,819.5,95.6,819.9,693.1,785.1,487.7,788.9
8,80,1172.8,700.5,1057.1,707.1,620.9,709.3,474.4,711.1,909.2,704.7,778.0,707.8
9,90,1126.9,491.9,813.5,491.3,294.5,531.8,3.3,533.0,703.8,506.8,450.3,507.9
10,100,761.3,252.7,619.8,249.2,269.2,394.7,146.2,394.1,507.0,326.0,375.4,325.6
11,110,904.4,428.0,767.8,427.6,338.1,518.5,224.2,519.2,607.7,478.2,481.1,475.7
12,120,639.4,2.6,492.6,0.3,132.2,3.9,8.5,7.9,380.2,4.7,243.0,6.8
13,130,978.5,574.3,839.0,573.8,461.4,596.6,307.3,597.6,725.8,583.6,581.2,585.8
14,140,1016.6,511.0,864.8,511.2,426.1,509.5,249.1,510.1,735.2,508.9,569.6,510.4
15,150,1182.9,839.6,976.7,846.0,409.8,940.7,213.0,941.1,785.6,889.3,581.4,891.1
16,160,997.9,261.1,850.0,257.4,454.2,277.7,300.7,276.5,728.9,270.6,576.9,269.0
17,170,736.1,875.9,500.9,878.2,299.2,860.1,160.0,857.9,480.7,864.5,299.5,865.2
18,180,922.5,501.3,696.2,501.4,208.8,365.9,5.1,366.5,554.0,432.8,340.0,431.4
19,190,649.8,188.9,520.6,187.5,155.2,252.4,37.8,256.1,401.6,222.8,275.9,224.4
20,200,990.2,194.9,868.1,192.6,473.9,156.7,347.2,158.4,732.9,179.6,606.4,176.3
21,210,740.6,842.2,532.3,843.7,226.2,802.6,83.9,799.5,455.9,818.5,280.8,818.1
22,220,887.7,914.7,678.7,919.5,281.7,904.6,132.5,902.5,552.9,904.0,375.0,907.2
23,230,1035.5,68.4,859.8,63.1,461.7,225.9,302.1,227.3,739.1,152.1,569.5,149.5
24,240,1173.5,749.4,971.2,754.0,543.1,695.1,389.7,695.8,823.5,717.2,648.4,720.5
25,250,883.8,858.1,719.6,861.4,412.4,707.5,296.1,704.8,623.6,772.9,483.2,774.4
26,260,655.2,794.6,540.3,795.0,214.8,841.8,77.8,839.1,451.6,813.2,325.8,815.0
27,270,1142.0,26.9,994.2,17.7,566.1,62.7,451.1,64.2,826.0,48.4,694.2,45.2
28,280,1078.1,327.6,965.1,325.8,632.4,356.2,507.7,354.8,857.3,340.2,737.5,340.7
29,290,1079.2,166.4,883.3,162.1,542.7,153.9,424.7,154.4,835.8,186.2,702.6,183.9
30,300,830.0,281.1,702.3,278.7,404.8,283.2,270.3,282.5,612.4,294.0,495.4,294.3
31,310,1183.0,262.8,1058.0,259.9,626.3,282.8,506.8,283.4,894.2,274.9,768.7,272.3
32,320,1146.2,389.6,963.5,390.9,588.5,478.2,422.2,479.4,854.0,436.7,679.8,437.5
33,330,806.0,334.1,672.4,333.1,310.3,267.0,183.2,268.3,558.3,299.4,427.4,302.3
34,340,1009.6,760.1,806.7,766.3,362.1,577.2,241.8,575.7,630.3,652.4,474.2,652.3
35,350,1230.1,310.0,1118.4,306.0,790.8,315.1,641.1,314.2,1021.6,313.5,891.2,311.2
36,360,1228.9,535.0,1022.5,534.8,448.6,648.4,175.9,649.0,872.3,585.7,634.9,586.1
37,370,1023.5,651.0,893.2,652.6,599.8,751.7,436.8,753.2,772.5,679.3,643.4,678.9
38,380,698.4,237.5,571.8,237.0,208.2,403.6,84.1,405.7,455.4,321.7,327.4,319.6
39,390,992.5,410.6,838.0,409.4,402.5,288.5,213.7,289.5,717.8,355.2,546.7,354.8
40,400,1137.2,248.5,738.9,247.4,298.9,332.3,89.5,332.2,612.8,302.0,333.9,301.7
41,410,964.6,245.7,837.3,242.7,485.7,213.4,371.7,214.9,716.3,230.8,595.3,229.8
42,420,872.0,320.2,685.1,320.0,209.7,301.9,67.0,304.0,515.0,312.0,353.9,312.3
43,430,1260.9,308.9,1096.6,303.7,641.1,354.6,502.6,354.4,923.5,333.7,771.8,334.5
44,440,1014.2,899.3,767.6,904.9,345.3,876.7,3.3,881.7,666.3,849.9,411.1,852.0
45,450,1030.6,511.3,828.2,511.6,293.1,468.9,59.9,470.0,655.8,489.7,469.2,488.9
46,460,894.3,146.1,734.1,143.0,343.3,144.5,204.5,147.2,606.8,146.8,455.8,147.4
47,470,1135.3,814.6,1019.6,820.9,588.6,853.4,473.8,854.1,854.6,831.7,736.5,836.5
48,480,1153.0,800.7,1026.5,806.0,652.7,784.3,518.0,785.9,902.1,791.5,769.3,794.1
49,490,740.5,908.3,617.6,911.4,242.3,946.1,122.0,942.5,495.1,924.6,371.2,924.2
50,500,1103.6,82.5,935.9,79.2,445.3,147.2,283.1,149.3,769.3,118.6,600.5,117.4
51,510,906.8,300.9,688.8,298.5,351.9,320.5,189.8,320.1,598.9,313.6,413.2,311.3
52,520,883.2,694.4,711.0,695.5,395.6,546.7,252.8,547.0,623.0,614.8,466.1,615.2
53,530,813.0,388.0,628.9,387.9,209.8,405.9,27.3,406.0,514.2,397.3,330.8,397.4
54,540,830.8,441.3,717.4,441.5,210.2,291.9,69.3,293.5,546.2,373.3,418.3,373.7
55,550,1079.1,146.2,920.4,140.9,621.9,116.8,400.6,116.3,873.8,135.3,687.3,131.2
56,560,939.1,574.5,823.1,574.4,335.8,715.8,218.0,715.7,640.1,642.7,521.2,644.6
57,570,1057.6,173.8,895.3,169.8,432.3,287.9,285.2,287.7,732.9,234.7,577.2,232.5
58,580,871.3,403.3,736.9,402.3,336.1,566.4,207.1,566.4,602.2,485.3,469.1,484.5
59,590,703.5,289.8,589.5,289.6,181.0,273.7,52.4,273.9,457.6,283.2,336.9,283.0
60,600,1104.0,371.6,941.4,369.3,544.8,197.1,303.6,196.8,859.8,297.0,661.6,295.3
61,610,1255.3,546.0,1146.6,546.5,829.0,606.0,685.4,606.7,996.1,566.9,884.1,568.7
62,620,1081.4,690.4,846.6,691.5,302.0,694.0,147.7,691.9,635.6,689.5,444.4,690.9
63,630,1158.4,211.5,1007.8,206.1,747.7,7.9,535.8,5.3,908.5,145.1,746.2,142.0
64,640,1011.1,514.0,882.0,516.2,465.2,581.1,300.5,582.1,757.7,545.0,610.9,546.4
65,650,1096.5,516.8,974.1,518.5,656.9,570.8,534.1,571.1,872.3,544.0,749.9,546.2
66,660,1147.4,894.7,925.8,900.8,266.1,847.2,35.9,845.9,708.6,864.3,482.8,867.3
67,670,1152.9,523.8,876.6,525.0,395.8,457.0,208.0,457.6,717.7,485.7,491.8,485.8
68,680,942.1,124.3,780.6,120.7,349.7,171.6,203.7,174.6,636.9,149.5,480.9,150.2
69,690,1128.1,75.7,978.9,71.7,611.7,164.3,497.8,163.9,843.0,126.6,711.8,124.1
70,700,1054.5,908.5,879.3,915.0,620.0,778.8,485.7,780.1,815.5,837.1,662.7,840.1
71,710,1105.4,786.4,962.3,790.3,537.9,723.9,375.3,724.4,829.0,753.8,676.6,758.3
72,720,1215.7,519.3,1055.7,518.7,680.5,577.2,546.1,576.9,926.9,549.5,778.6,549.6
73,730,1125.1,383.9,991.3,383.5,652.7,288.3,502.4,288.2,894.0,337.8,751.3,336.8
74,740,946.0,193.0,798.6,189.8,397.4,207.9,219.8,208.4,688.5,199.4,523.5,198.7
75,750,821.8,346.1,637.0,344.8,271.2,396.0,148.2,396.4,515.2,375.5,361.4,377.0
76,760,922.3,383.7,806.6,382.0,510.1,539.1,386.7,540.8,719.3,459.2,598.9,458.9
77,770,1044.6,558.4,914.7,559.1,591.3,501.2,380.0,502.2,852.9,534.5,688.1,533.5
78,780,1020.7,164.4,908.5,160.1,547.6,208.1,432.2,209.6,782.2,187.8,666.3,185.6
79,790,1021.2,141.5,882.0,138.1,483.4,189.0,344.1,190.0,748.8,168.2,610.0,164.4
80,800,1162.1,138.0,1017.3,130.9,578.2,180.2,459.4,178.8,846.3,162.8,714.6,160.4
81,810,1207.9,457.5,1042.7,456.4,861.4,840.8,576.5,844.3,1066.2,610.6,851.8,611.4
82,820,940.0,286.2,767.9,283.3,397.9,368.1,250.0,369.3,657.1,328.9,495.1,330.6
83,830,1252.4,435.2,1127.7,432.9,701.7,469.9,557.3,470.6,976.9,453.4,843.2,453.7
84,840,794.9,268.8,682.9,267.7,359.9,46.9,191.4,49.0,605.7,175.2,470.7,174.0
85,850,1038.0,644.5,883.0,645.0,450.0,752.8,222.3,753.1,782.0,688.9,595.1,690.4
86,860,812.2,432.8,673.4,434.8,186.3,413.7,30.0,413.2,515.8,425.4,369.5,424.6
87,870,1233.0,688.8,1072.7,693.0,786.5,732.5,640.3,735.1,992.5,691.5,858.0,694.3
88,880,1057.1,597.0,916.7,597.0,484.8,657.3,322.0,657.1,784.7,624.2,631.5,626.1
89,890,1004.0,341.9,889.3,340.5,571.1,318.4,408.8,316.9,808.7,331.9,673.8,330.6
90,900,1007.4,317.9,856.5,316.3,493.7,258.9,375.2,259.4,728.0,286.9,592.8,285.2
