track,frame,left_nose_x,left_nose_y,right_nose_x,right_nose_y,left_tail_x,left_tail_y,right_tail_x,right_tail_y,left_mid_x,left_mid_y,right_mid_x,right_mid_y
1,10,768.8,684.3,640.6,684.2,188.0,703.9,65.9,700.1,482.0,691.7,356.8,691.6
1,11,864.2,679.8,738.1,683.6,285.8,699.6,164.9,696.8,577.7,688.1,451.5,689.0
1,12,961.1,679.2,836.3,681.3,386.2,694.9,259.9,693.8,672.6,686.0,546.7,686.7
1,13,1059.9,678.6,934.6,682.2,481.9,692.2,355.5,691.4,766.4,683.4,642.4,684.4
1,14,1157.9,677.7,1036.8,680.2,577.9,689.3,450.5,688.8,862.7,681.5,737.4,683.4
1,15,1259.2,675.6,1140.5,679.9,672.1,687.1,545.8,687.5,959.7,680.1,834.8,682.0
2,20,936.3,641.2,772.7,643.9,218.6,700.5,49.1,700.5,586.9,668.2,418.4,669.5
2,21,1051.2,633.7,887.6,634.8,343.2,689.8,172.6,688.4,702.4,660.3,534.4,660.2
2,22,1165.7,625.1,1006.5,627.5,463.4,677.9,291.1,679.6,813.9,649.8,649.4,650.6
3,30,952.5,752.3,678.8,755.9,254.6,890.9,71.0,888.3,555.7,828.5,334.5,830.0
3,31,1125.5,722.2,832.0,726.4,351.3,870.8,155.2,869.3,679.0,804.0,440.2,805.7
4,40,938.8,204.9,799.6,204.6,291.5,254.9,111.7,255.4,645.1,230.9,485.6,230.0
4,41,1028.7,198.2,894.4,194.2,414.8,246.3,243.0,245.8,746.0,220.9,592.8,220.7
4,42,1113.3,191.0,987.5,187.2,530.7,239.4,363.8,236.8,840.6,215.9,696.5,213.3
4,43,1196.7,183.9,1077.2,178.8,636.7,231.2,477.8,229.4,933.4,206.4,795.0,203.7
4,44,1277.8,176.0,1163.8,169.2,740.1,223.8,586.9,222.1,1022.5,199.6,889.6,196.8
5,50,707.4,712.0,573.8,713.4,214.4,653.8,96.3,653.2,483.2,663.8,374.4,663.3
5,51,835.3,729.2,700.8,731.3,279.6,660.7,158.0,660.8,551.3,693.2,420.5,693.3
5,52,938.6,743.7,802.4,745.7,372.8,673.8,247.3,671.2,648.1,706.1,516.9,706.0
5,53,1014.2,753.5,877.9,757.9,492.6,686.2,365.0,685.3,747.4,697.6,631.4,699.3
5,54,1153.0,772.6,1016.3,778.5,561.7,694.7,432.8,694.6,845.1,731.2,712.0,733.9
5,55,1268.5,790.7,1131.9,796.8,657.9,706.1,526.5,706.4,947.8,744.7,811.1,747.9
6,60,621.4,401.1,486.2,400.7,158.8,415.0,45.7,414.6,386.4,407.6,260.1,408.7
6,61,719.0,397.8,583.6,396.9,247.5,412.2,130.8,414.0,477.0,404.3,348.4,405.7
6,62,796.0,394.3,657.3,394.3,362.1,408.8,237.2,408.8,593.7,406.5,475.5,408.8
6,63,927.8,389.8,784.9,389.0,429.4,408.4,303.1,407.1,669.7,399.7,533.4,399.4
6,64,1038.6,387.0,893.0,384.8,524.7,403.7,392.3,404.4,769.7,396.3,630.7,394.7
6,65,1155.3,383.2,1007.6,380.4,618.9,400.7,485.2,401.3,872.4,393.3,731.3,390.3
6,66,1278.7,378.3,1130.5,376.8,717.4,399.0,580.3,397.8,982.1,389.3,835.2,388.2
7,70,1091.6,92.8,820.1,86.6,266.8,22.9,67.5,25.0,630.0,59.5,398.9,56.6
8,80,922.6,566.6,684.9,567.7,210.3,430.5,45.8,429.8,524.3,490.0,327.5,489.5
8,81,1082.8,598.7,830.4,599.6,307.3,448.5,129.1,448.5,642.7,511.5,431.8,512.7
8,82,1264.9,633.2,994.5,633.8,409.2,468.4,222.1,468.4,771.9,537.9,548.6,537.8
9,90,875.2,133.9,698.8,128.8,204.2,203.3,45.0,204.6,533.5,171.4,362.5,170.0
9,91,997.8,117.0,820.6,114.1,317.4,192.3,155.0,193.8,647.5,159.3,477.0,157.2
9,92,1126.8,100.5,947.9,95.8,431.1,181.6,264.3,182.8,766.8,145.6,591.5,143.5
9,93,1262.8,82.3,1081.1,74.2,545.6,169.0,375.5,170.0,886.1,130.1,709.7,128.3
10,100,904.2,206.0,729.9,205.4,231.0,227.4,62.1,230.1,568.7,220.7,396.3,219.4
10,101,1026.7,201.6,851.6,199.0,350.7,225.7,180.4,226.5,687.3,216.2,512.6,215.6
10,102,1151.9,195.2,977.7,191.8,468.3,222.5,297.6,222.4,805.3,212.0,630.3,211.2
10,103,1281.2,188.8,1107.5,183.2,587.2,219.2,414.6,219.4,924.0,207.1,748.9,203.6
11,110,1235.7,600.4,1080.6,602.6,1209.7,904.0,910.4,907.8,1073.1,702.1,876.6,705.8
11,111,1240.7,554.3,1108.6,555.6,1215.9,833.2,950.3,837.7,1230.4,661.5,1045.7,664.1
11,112,1243.7,521.2,1125.4,522.9,1221.7,756.2,992.7,759.5,1233.7,614.8,1074.1,616.5
11,113,1245.6,503.2,1138.2,503.6,1227.9,675.4,1038.6,677.5,1107.7,569.9,972.7,570.0
12,120,1207.3,666.1,1008.4,670.6,362.1,618.8,120.0,618.5,808.5,640.8,590.8,642.7
13,130,885.4,18.1,766.8,15.2,458.4,46.1,348.7,48.1,668.1,33.5,551.6,33.6
13,131,980.9,11.1,860.4,4.0,546.9,41.3,433.6,42.1,757.0,27.9,640.2,23.9
14,140,1110.9,362.2,868.4,360.6,261.5,388.4,31.7,387.9,675.5,376.5,440.3,375.9
14,141,1274.6,356.1,1030.5,354.1,406.0,383.0,175.7,384.8,822.6,371.2,587.0,370.5
15,150,920.8,238.2,771.3,234.5,431.9,257.7,173.9,256.6,721.3,247.4,528.9,245.4
15,151,976.8,234.2,841.4,231.4,554.5,252.5,324.0,252.9,802.1,243.4,627.2,242.0
15,152,1017.0,232.9,888.0,229.4,683.1,247.9,482.0,246.7,780.7,256.5,637.4,255.4
15,153,1078.0,230.3,964.4,225.0,744.2,245.2,557.1,244.0,935.5,236.8,791.4,233.3
16,160,775.3,267.2,653.9,265.6,201.8,384.0,86.1,384.0,491.0,325.3,370.8,326.6
16,161,869.8,246.8,745.7,245.0,296.7,366.2,177.9,366.5,581.8,307.1,460.1,307.0
16,162,962.7,227.1,840.6,223.1,387.0,347.1,267.5,347.1,673.0,287.8,550.7,289.2
16,163,1056.4,207.4,937.8,202.1,479.6,328.3,358.6,329.3,765.0,269.5,641.6,268.7
16,164,1152.9,185.6,1035.8,179.7,568.9,310.8,450.4,309.6,855.5,249.7,734.0,249.0
16,165,1254.0,163.0,1137.0,157.2,661.6,291.7,539.3,289.7,950.2,229.6,828.4,226.2
17,170,847.6,883.0,723.8,887.0,319.3,891.6,142.4,888.4,616.5,883.4,469.9,884.0
17,171,915.8,882.7,802.0,887.0,434.7,888.7,269.6,887.4,703.6,882.8,565.7,885.7
18,180,990.6,777.1,810.3,780.3,390.7,812.7,153.0,814.0,718.2,789.3,514.6,793.6
18,181,1089.3,772.9,920.0,775.6,536.0,802.6,310.9,805.1,835.3,783.5,640.0,785.7
18,182,1183.5,768.8,1023.7,773.9,664.5,794.3,453.0,796.2,943.7,780.3,760.2,782.4
18,183,1273.9,765.2,1122.9,770.6,784.4,785.8,584.6,789.1,1046.3,773.1,870.4,778.1
19,190,743.1,635.0,619.3,637.1,177.5,682.2,49.4,679.6,468.4,656.1,342.5,657.3
19,191,836.5,630.2,713.0,631.2,280.3,673.0,153.3,670.5,564.8,648.8,438.5,649.0
19,192,929.7,622.8,807.8,623.3,381.5,665.0,253.0,664.0,659.4,642.6,534.2,642.9
19,193,1023.9,616.8,904.1,619.4,479.1,656.9,352.5,655.7,754.3,634.5,629.4,636.0
19,194,1116.4,610.3,1001.3,614.0,574.5,648.7,451.3,650.4,848.3,628.4,723.6,629.9
19,195,1211.3,605.3,1098.5,608.1,671.7,641.6,544.7,642.4,940.6,622.2,820.1,624.4
20,200,1268.8,431.4,820.4,431.0,258.1,617.0,36.2,617.0,624.5,547.6,324.3,549.5
21,210,912.2,314.2,752.9,312.3,250.2,344.5,98.7,343.0,591.5,345.9,458.9,345.0
21,211,1067.3,307.4,906.8,305.2,323.9,340.2,172.5,339.7,689.4,325.9,531.8,325.0
21,212,1186.9,300.6,1027.6,297.7,434.2,335.9,277.7,337.0,799.6,319.5,641.0,318.8
22,220,1040.2,885.3,813.0,890.4,253.0,934.8,7.9,935.6,657.0,904.4,421.1,906.9
22,221,1183.7,881.2,959.0,887.1,409.4,923.1,167.4,923.4,802.3,896.7,568.2,899.0
23,230,697.0,202.7,583.7,202.6,202.9,88.3,78.8,91.8,465.1,150.6,345.5,151.6
24,240,837.5,467.3,715.8,466.4,203.2,493.9,67.7,495.0,538.5,480.8,407.3,480.9
24,241,925.9,463.8,807.3,463.0,315.1,490.1,177.9,490.0,634.1,476.9,504.9,475.7
24,242,1014.6,459.5,898.2,459.1,418.5,485.1,283.9,486.4,727.5,472.2,601.4,472.5
24,243,1100.3,456.7,991.5,454.5,518.5,482.0,386.0,481.8,819.3,469.1,696.3,467.6
24,244,1188.5,452.0,1080.6,453.3,614.5,477.0,486.0,477.5,908.5,464.3,788.3,464.0
24,245,1274.7,447.2,1171.5,447.2,709.2,473.1,581.8,472.7,997.7,460.1,880.4,460.3
25,250,789.4,948.6,673.5,951.1,205.1,938.5,75.4,935.0,513.6,938.8,389.0,939.8
25,251,875.8,952.8,762.1,956.6,310.7,936.3,182.4,934.9,607.6,941.3,485.0,941.8
26,260,660.6,590.8,514.4,592.2,194.4,702.1,60.6,702.3,456.7,632.5,333.5,632.0
26,261,794.6,560.0,644.8,561.2,261.5,687.0,125.6,684.7,525.1,623.8,380.7,625.8
26,262,900.6,535.4,749.1,536.2,360.8,663.0,221.9,663.2,626.2,599.8,478.0,601.0
26,263,1009.7,509.5,857.6,510.5,459.7,639.8,316.2,638.7,725.7,575.3,578.1,576.2
26,264,1124.3,484.9,968.3,484.6,559.4,616.5,413.4,617.9,831.8,551.5,679.9,552.1
26,265,1242.3,457.5,1088.1,457.8,659.6,590.7,513.4,592.4,938.0,526.7,786.4,527.8
27,270,724.8,402.1,604.0,403.6,144.8,414.4,33.3,413.9,436.1,407.9,319.5,408.8
27,271,817.9,399.2,698.2,399.9,238.6,412.0,125.7,412.2,528.7,407.0,409.9,407.1
27,272,912.6,398.1,791.4,399.0,332.1,411.0,217.2,411.0,619.7,404.8,500.4,404.3
27,273,1006.8,395.3,888.0,394.7,424.6,408.7,306.8,409.2,712.3,402.5,591.9,403.0
27,274,1103.7,393.3,985.6,391.8,515.5,406.7,397.4,406.8,805.0,400.3,684.6,399.7
27,275,1204.4,391.2,1087.7,387.8,606.3,405.0,487.9,405.0,898.3,399.6,778.4,397.0
28,280,1200.4,160.1,983.0,156.2,377.7,317.1,148.9,316.8,789.2,241.1,567.5,239.5
29,290,852.2,377.7,702.0,376.3,200.4,339.3,21.3,339.6,547.0,360.7,382.1,361.0
29,291,956.1,382.0,806.8,382.7,328.9,346.4,154.9,347.9,657.9,365.9,497.1,366.5
29,292,1053.3,388.0,911.8,386.8,447.6,354.4,281.1,353.9,766.3,372.0,608.4,372.1
29,293,1129.0,392.5,988.9,390.6,589.9,363.6,426.8,362.2,830.3,386.2,696.1,383.8
29,294,1248.7,397.2,1114.8,397.2,673.3,368.2,512.5,367.4,968.8,385.4,821.9,382.4
30,300,1267.4,433.8,1016.9,432.2,472.4,288.5,115.9,287.1,916.3,369.6,623.6,370.4
31,310,719.3,590.0,598.8,590.7,206.9,575.4,100.5,574.6,459.4,582.4,346.3,582.0
31,311,812.5,593.9,690.7,595.6,293.9,575.8,183.9,576.7,550.5,584.8,433.0,584.2
31,312,908.5,597.5,786.0,597.2,383.2,580.4,270.6,579.9,640.4,587.2,520.6,589.0
31,313,1107.7,605.7,984.5,607.1,560.2,586.8,444.5,585.7,824.7,595.0,703.7,595.2
32,320,814.0,741.5,680.3,743.7,205.1,649.1,87.5,647.4,503.2,691.7,374.1,692.5
32,321,915.4,758.7,779.1,762.2,296.5,661.3,175.9,660.9,598.2,708.1,466.5,707.1
32,322,1022.2,776.0,883.9,780.9,390.1,674.0,265.7,675.4,694.8,722.9,560.6,723.3
32,323,1086.1,788.2,948.5,793.7,522.0,694.7,391.1,695.3,792.9,710.2,679.1,714.1
32,324,1247.2,817.4,1107.9,824.9,578.0,704.4,446.1,705.4,895.4,754.5,757.9,757.5
33,330,1211.0,311.4,1069.4,307.0,714.1,311.3,597.3,312.5,955.1,324.6,842.3,323.6
34,340,1090.3,663.2,895.0,664.4,312.5,878.5,64.8,879.4,732.4,755.9,514.3,758.8
34,341,1204.3,632.2,1016.1,635.0,467.1,832.9,227.9,833.8,861.1,721.7,649.2,724.8
35,350,966.0,681.2,791.7,682.5,288.7,676.0,92.7,675.9,643.0,675.8,458.9,678.8
35,351,1079.2,683.1,910.0,685.6,422.2,674.9,231.3,675.5,762.1,676.9,580.9,677.2
35,352,1192.4,684.5,1028.7,688.3,551.1,675.6,363.1,676.3,881.4,677.9,702.9,680.0
36,360,982.8,205.4,786.1,202.8,289.9,179.8,105.3,181.7,638.3,221.5,470.8,219.7
36,361,1148.3,210.2,950.1,207.1,386.0,185.1,201.2,185.9,752.4,199.2,561.6,196.9
37,370,824.9,592.8,623.3,595.6,170.6,636.8,19.3,635.9,472.4,616.1,296.4,615.7
37,371,961.7,586.1,748.5,585.8,267.2,629.2,107.1,630.4,583.1,608.2,398.7,610.2
37,372,1110.8,576.4,888.6,578.1,368.8,621.8,200.0,623.1,700.6,602.2,507.2,601.2
37,373,1244.4,569.3,1010.6,572.3,494.1,613.9,316.1,615.3,846.8,583.5,667.3,585.0
38,380,839.2,116.7,664.5,113.4,246.5,20.0,75.4,23.0,555.5,107.9,403.9,106.9
38,381,985.2,136.9,811.9,132.7,338.9,35.9,166.3,38.5,661.5,90.0,488.6,88.9
38,382,1108.3,154.3,933.4,150.0,456.1,57.7,283.6,56.2,778.5,108.5,602.9,106.2
38,383,1232.0,169.1,1061.0,163.6,573.9,75.8,399.3,75.7,895.3,124.7,721.9,121.7
39,390,1012.2,760.6,831.8,763.7,236.0,836.4,34.7,836.1,640.5,792.7,448.8,795.2
39,391,1131.9,751.0,954.2,755.5,374.6,819.3,176.1,821.1,764.6,781.5,575.6,784.3
39,392,1250.7,742.8,1076.8,748.3,506.9,807.0,311.7,807.7,885.3,770.2,702.0,772.8
40,400,764.4,512.7,637.3,512.9,178.5,517.8,14.4,518.1,503.0,514.9,356.3,513.7
40,401,850.4,513.1,726.1,511.2,304.1,516.9,146.2,516.2,602.9,514.5,461.4,513.9
40,402,928.9,512.4,812.4,511.8,416.8,516.7,266.7,515.7,693.9,513.5,560.0,514.1
40,403,1005.2,511.9,894.8,512.8,523.0,515.3,377.4,515.5,782.3,513.1,654.0,514.1
41,410,833.9,244.0,675.4,241.0,236.5,334.0,83.8,334.8,535.4,289.4,379.8,289.8
41,411,944.9,224.3,787.1,223.1,345.9,317.8,193.2,318.6,644.6,272.5,486.3,272.1
41,412,1059.4,206.0,901.2,203.1,455.4,301.2,299.1,302.4,753.7,256.1,594.4,255.0
41,413,1175.4,187.8,1018.9,179.8,563.5,285.1,407.7,285.0,862.3,239.4,705.3,236.0
42,420,1253.5,560.0,1038.4,561.5,374.4,681.8,142.2,682.9,818.0,618.8,594.0,618.6
43,430,1185.0,740.3,916.2,744.7,336.0,706.8,64.9,708.7,758.2,720.0,488.7,722.7
44,440,1089.2,715.8,825.2,717.9,213.7,568.2,0.7,566.4,617.4,632.9,380.6,634.2
44,441,1273.3,750.2,998.7,752.8,342.2,588.1,122.1,587.1,762.1,658.1,519.7,659.7
45,450,1236.5,845.4,1101.8,852.7,666.7,737.8,554.8,738.8,925.3,783.7,801.4,789.3
46,460,927.6,401.1,743.7,398.7,155.7,403.5,5.7,405.1,526.0,403.8,354.9,403.2
46,461,1058.9,400.1,870.6,397.5,263.9,403.7,106.0,403.4,640.2,402.9,465.0,402.6
46,462,1198.3,399.1,1007.9,395.7,374.0,404.7,209.2,404.7,757.4,403.3,579.8,400.7
47,470,1076.8,209.8,784.6,206.3,275.8,266.7,70.8,266.1,621.3,244.8,380.1,242.9
48,480,679.0,239.7,554.4,238.2,166.2,306.6,49.3,308.3,424.4,273.0,304.1,275.1
48,481,772.7,225.5,648.5,224.3,263.7,294.4,143.1,295.4,519.2,259.8,394.6,262.0
48,482,868.1,212.1,743.2,210.5,357.0,281.9,235.5,283.1,612.3,248.5,488.5,248.4
48,483,964.4,199.3,838.2,194.1,451.3,270.7,329.4,270.7,704.7,234.8,580.6,234.4
48,484,1061.3,182.8,938.3,178.3,544.5,257.8,421.8,257.7,799.5,221.7,675.2,220.2
48,485,1160.7,168.1,1040.3,162.9,637.6,245.0,512.6,244.7,894.0,208.2,770.0,206.3
48,486,1261.8,151.4,1145.4,145.3,732.9,232.7,607.2,229.1,991.9,193.9,868.1,190.4
49,490,1147.7,852.8,862.3,858.3,275.6,879.9,44.1,879.9,676.3,862.0,419.3,864.2
50,500,763.7,484.3,642.3,484.4,205.7,307.2,60.4,308.6,506.9,403.7,374.7,404.9
50,501,842.7,510.2,726.5,510.8,315.2,343.9,174.8,344.1,598.7,432.9,469.9,432.1
50,502,919.2,535.7,809.1,535.6,418.7,375.3,280.5,376.0,686.2,461.4,560.3,460.0
51,510,1052.1,257.0,857.3,252.2,263.3,251.8,80.1,252.7,650.7,257.6,460.0,255.0
51,511,1191.8,253.9,993.1,248.8,388.7,253.8,201.0,254.1,776.1,254.9,584.5,254.6
52,520,964.2,80.3,734.5,75.5,219.7,53.1,35.4,55.4,565.1,69.6,357.5,67.7
52,521,1123.8,82.5,882.7,76.8,335.0,59.3,143.6,61.0,694.9,74.3,480.5,73.0
53,530,978.7,849.4,810.6,852.9,308.3,680.9,74.4,680.8,681.7,770.9,487.1,773.1
53,531,1065.6,872.0,907.8,877.4,446.0,711.7,226.4,714.0,789.6,799.6,604.1,798.9
53,532,1148.0,894.6,1000.1,901.4,570.8,743.0,362.7,744.7,886.6,825.0,712.9,827.2
53,533,1225.6,915.9,1089.0,924.7,685.5,771.5,490.1,774.1,980.1,848.9,814.6,853.0
54,540,774.2,338.0,649.5,335.9,250.4,308.6,129.0,311.4,513.2,324.0,388.6,323.0
54,541,869.3,341.1,745.0,341.7,345.7,314.0,224.8,314.8,606.9,328.9,483.2,330.2
54,542,966.3,347.1,841.3,344.0,440.0,319.9,318.2,322.2,701.2,333.0,578.4,333.9
54,543,1064.6,349.1,940.4,348.1,537.6,325.5,411.0,324.0,797.7,338.0,673.6,337.1
54,544,1165.8,354.0,1042.0,352.1,630.2,330.6,506.2,329.3,892.8,342.3,767.9,341.3
54,545,1267.0,358.3,1147.9,357.4,724.1,334.8,597.9,333.1,989.6,346.6,864.8,346.1
55,550,890.9,534.3,683.5,533.9,218.6,603.7,48.1,602.0,534.7,569.4,343.8,570.7
55,551,995.1,522.2,780.5,522.9,358.8,588.6,179.2,589.3,684.4,550.5,514.3,550.0
55,552,1140.9,509.3,915.7,508.4,477.2,576.8,291.6,576.7,801.9,536.8,627.6,538.1
56,560,756.8,782.3,626.3,785.0,240.5,910.2,89.5,907.6,515.5,840.9,372.6,840.5
56,561,848.7,760.8,719.8,764.7,354.7,880.1,207.0,880.0,615.2,817.0,476.3,818.4
56,562,938.8,743.1,813.0,744.1,463.9,853.9,318.7,854.3,711.3,794.3,576.2,795.4
56,563,1024.4,723.1,905.2,725.7,566.8,830.0,423.2,829.4,804.2,772.7,673.1,774.1
56,564,1110.0,703.9,994.4,708.5,665.8,804.2,527.1,805.6,894.2,751.9,768.8,753.9
56,565,1192.3,687.9,1083.8,692.5,757.0,782.7,624.9,786.1,981.8,733.5,860.1,734.5
56,566,1274.5,668.9,1170.5,674.7,849.3,761.7,721.3,763.8,1066.9,713.9,950.7,716.7
57,570,725.8,773.2,511.5,776.5,387.7,613.8,274.9,613.1,521.6,676.1,367.1,675.3
57,571,822.7,820.5,581.5,824.3,428.1,631.1,304.1,632.4,579.4,705.0,410.6,703.3
57,572,943.4,881.4,665.0,884.3,474.4,653.6,335.8,653.6,651.3,738.2,459.9,740.9
58,580,828.7,567.1,691.0,568.0,191.8,559.4,46.9,557.2,520.6,561.5,378.1,563.9
58,581,927.6,570.0,793.2,570.1,304.0,560.5,159.4,559.2,623.5,564.7,483.1,563.5
58,582,999.4,570.7,865.5,571.7,440.0,560.8,295.3,561.6,708.6,557.9,586.3,559.6
58,583,1124.9,572.5,995.7,574.9,518.3,562.6,373.1,563.0,824.8,566.8,687.1,567.0
58,584,1223.3,575.4,1099.5,577.9,619.0,564.3,478.3,563.9,924.6,568.9,788.2,570.2
59,590,1021.5,568.9,832.0,569.4,285.4,877.3,84.0,876.3,662.0,714.9,467.0,715.8
59,591,1139.1,521.5,951.7,523.2,412.4,822.3,212.9,822.0,781.4,666.4,586.8,667.1
59,592,1257.4,474.4,1074.5,472.9,534.5,769.4,336.0,770.7,897.8,619.4,705.4,620.4
60,600,719.0,276.4,602.2,275.8,157.2,211.4,50.9,214.8,440.5,246.1,328.3,246.7
60,601,809.1,284.5,692.7,283.8,249.4,223.5,139.9,226.3,531.1,255.8,414.6,256.3
60,602,902.0,295.1,783.3,292.8,339.3,232.9,227.5,235.1,618.6,265.4,503.8,263.9
60,603,995.1,303.9,878.6,301.7,429.1,243.3,316.1,246.2,708.2,275.0,593.3,274.6
60,604,1089.0,313.8,973.6,310.5,518.7,253.9,404.1,254.9,799.3,283.6,682.0,282.8
60,605,1186.3,323.2,1073.2,319.7,608.5,265.6,492.7,262.9,890.7,292.1,774.1,293.6
61,610,1047.3,518.8,861.9,517.7,315.2,601.8,96.2,602.3,701.1,557.0,499.7,557.3
61,611,1165.0,504.3,984.6,505.7,455.1,584.1,245.5,585.0,825.2,541.8,630.0,543.0
62,620,1024.7,119.4,807.9,114.5,263.7,111.5,77.4,111.8,620.9,119.0,419.8,116.6
62,621,1179.7,117.7,953.6,113.0,383.0,113.9,191.9,115.1,753.3,118.7,547.2,117.7
63,630,972.0,626.1,735.0,626.7,262.3,498.5,47.8,498.9,628.8,548.6,439.3,548.8
63,631,1184.0,665.9,938.2,668.1,352.6,515.0,137.8,514.5,744.6,584.6,515.0,585.4
64,640,813.3,785.8,667.7,788.7,249.1,682.8,96.0,682.8,541.8,735.8,390.5,735.5
64,641,911.2,805.3,771.1,808.8,359.5,701.5,210.2,701.8,644.4,753.4,496.6,753.9
64,642,990.8,821.2,852.7,826.6,490.7,724.8,338.9,725.3,725.7,750.6,598.5,752.2
64,643,1107.5,844.7,973.9,851.5,576.0,740.7,425.6,740.5,845.7,792.6,701.2,794.1
64,644,1206.4,865.5,1075.1,873.5,676.4,761.3,530.7,761.7,944.2,812.2,803.2,814.8
65,650,825.3,726.7,688.6,728.6,295.8,603.8,176.8,604.3,553.1,663.5,424.9,664.1
65,651,926.2,751.1,788.5,752.8,386.1,625.6,263.0,623.9,647.4,684.0,516.3,684.7
65,652,1030.9,777.1,892.3,781.7,476.8,644.4,350.5,644.1,741.3,707.0,609.9,709.6
65,653,1141.3,804.5,1001.9,810.9,567.7,665.5,439.4,667.2,840.4,729.9,705.9,733.2
65,654,1257.0,835.0,1116.6,841.9,662.7,687.6,531.0,690.2,943.0,755.1,804.8,758.3
66,660,1090.1,326.4,810.5,324.7,282.1,114.9,43.1,113.8,661.2,218.0,401.7,216.0
66,661,1277.3,370.2,983.2,368.1,420.3,152.4,172.9,151.1,813.2,258.6,547.1,254.7
67,670,1024.7,161.4,842.2,159.0,277.4,14.0,19.5,14.3,698.6,103.5,483.4,100.7
67,671,1122.7,178.9,950.4,174.4,437.6,49.6,195.8,48.0,819.1,125.3,614.7,123.0
67,672,1214.9,195.4,1053.6,189.4,580.2,78.5,352.4,77.1,927.9,146.1,738.6,141.5
68,680,1111.0,746.4,923.1,750.6,620.4,665.1,509.1,666.2,818.3,697.3,677.6,699.2
68,681,1251.7,770.9,1042.1,776.0,683.1,674.5,559.9,675.1,908.8,712.1,751.5,714.2
69,690,1007.0,854.4,852.4,858.8,301.2,851.3,97.3,851.8,686.4,850.2,509.8,852.3
69,691,1100.8,857.9,953.9,864.5,434.9,851.8,241.7,851.2,795.3,851.5,625.6,853.3
69,692,1171.6,859.4,1031.1,867.8,585.8,850.4,399.8,851.2,845.2,820.0,702.6,824.3
69,693,1264.6,863.4,1130.4,871.8,695.5,850.0,520.4,850.4,939.8,823.8,802.4,829.1
70,700,839.1,349.3,670.1,349.2,233.0,330.6,63.1,333.2,541.8,341.5,371.4,341.7
70,701,954.2,353.0,785.9,350.5,356.3,335.4,185.2,335.5,659.4,346.3,488.7,345.5
70,702,1070.5,354.6,904.8,352.8,475.8,339.5,303.9,340.5,774.7,348.8,604.3,347.9
70,703,1190.3,358.5,1025.8,356.1,593.9,342.9,421.8,343.2,889.0,350.9,721.9,349.8
71,710,1043.5,235.3,839.4,232.9,302.3,308.2,14.8,305.7,715.4,269.6,476.8,268.9
71,711,1149.5,227.0,957.9,221.4,467.6,294.5,202.5,291.6,844.7,257.5,619.3,254.8
71,712,1232.7,217.3,1049.9,211.6,641.8,276.1,395.4,275.0,896.0,264.9,706.9,263.4
72,720,909.0,411.2,771.0,409.5,307.3,673.1,122.2,672.9,637.2,530.2,478.0,528.4
72,721,971.8,385.7,837.7,383.3,451.8,609.9,274.1,610.8,687.3,487.5,550.8,486.0
72,722,1066.4,344.4,941.5,340.8,532.6,574.7,363.5,575.0,820.7,449.2,674.0,449.7
72,723,1142.9,311.9,1021.8,309.4,632.3,530.4,472.7,532.4,905.1,414.1,765.8,413.0
72,724,1213.8,280.5,1100.9,277.5,727.8,489.3,573.7,490.7,986.8,377.0,851.5,377.3
73,730,701.5,735.2,581.1,736.3,157.9,711.6,49.8,708.8,430.3,722.5,313.7,721.5
73,731,794.6,741.8,673.5,743.0,250.7,715.2,139.1,713.0,521.1,726.3,401.6,725.7
73,732,986.2,753.9,863.6,758.1,432.5,721.9,316.3,721.3,703.9,735.7,584.1,737.6
73,733,1185.3,766.9,1065.5,774.4,615.3,731.0,494.8,731.4,890.4,747.2,771.1,749.6
74,740,1253.7,449.3,1008.1,447.4,426.3,460.8,120.4,464.0,868.0,455.9,596.6,454.7
75,750,859.0,294.5,740.4,293.3,442.9,216.7,332.6,217.8,646.4,255.7,531.4,254.7
75,751,951.7,312.3,832.2,310.1,527.8,233.0,414.9,235.2,735.2,272.5,617.5,270.7
75,752,1045.7,327.6,928.0,327.1,615.5,249.2,500.2,249.6,823.6,288.9,707.3,288.7
75,753,1145.4,345.2,1026.7,344.0,701.7,267.2,586.2,265.6,916.0,306.3,797.6,303.5
75,754,1247.7,362.6,1129.2,360.7,791.1,282.8,673.5,281.0,1010.5,322.1,891.7,319.3
76,760,701.6,725.1,580.3,725.8,201.2,900.1,66.3,895.5,465.8,805.9,337.2,804.7
76,761,788.2,696.8,667.9,695.8,307.3,862.3,173.6,858.8,559.8,774.0,432.9,773.3
76,762,952.4,640.3,840.8,645.0,504.9,793.0,376.7,792.6,735.5,713.0,615.2,713.4
77,770,970.0,754.8,811.2,757.3,241.9,796.3,71.9,795.4,616.9,772.6,452.7,774.2
77,771,1035.4,752.4,879.1,756.4,413.1,785.0,243.6,785.6,708.0,732.8,571.2,733.0
77,772,1192.6,745.6,1039.8,750.9,483.5,779.6,315.3,779.5,842.4,761.4,678.9,762.0
78,780,990.4,616.0,833.8,617.8,426.7,593.2,314.7,593.8,679.7,604.3,544.8,603.2
78,781,1113.3,621.9,948.2,623.5,503.3,598.0,384.4,597.3,771.3,607.5,631.4,607.8
78,782,1249.8,627.4,1074.1,630.2,585.0,601.4,459.4,600.9,873.8,611.6,724.7,612.1
79,790,734.7,227.3,607.0,225.6,195.6,169.4,28.5,170.7,495.4,201.2,347.6,202.3
79,791,816.7,234.8,694.2,231.6,320.3,183.3,160.3,184.8,593.1,212.5,452.7,211.0
79,792,894.1,241.8,778.9,238.7,432.2,195.2,278.9,196.6,684.1,220.4,550.7,220.3
80,800,638.9,386.2,520.2,385.1,160.1,468.5,50.5,468.2,401.4,427.6,285.2,428.6
80,801,728.2,369.4,609.4,367.8,252.8,453.4,139.8,453.3,493.3,411.0,373.6,411.3
80,802,913.7,334.1,795.2,334.3,435.2,419.9,318.6,420.7,673.3,379.7,552.9,380.3
80,803,1008.8,317.7,888.4,315.1,527.4,404.9,407.7,405.1,765.2,363.1,643.6,361.1
80,804,1105.7,302.6,985.4,296.5,617.6,390.0,497.2,389.0,856.1,346.4,735.7,343.2
80,805,1205.3,282.8,1088.5,277.5,707.7,372.4,586.6,372.9,949.9,330.1,829.5,328.5
81,810,1052.1,744.5,828.9,748.2,228.5,683.5,33.9,683.1,622.7,710.7,412.4,711.4
81,811,1211.3,758.7,980.7,764.2,355.8,690.8,155.9,691.2,757.5,720.0,543.4,721.8
82,820,758.1,767.4,640.9,768.7,191.5,868.5,78.4,864.7,480.0,815.4,361.5,814.5
82,821,847.8,750.1,732.5,754.9,284.3,851.5,172.5,847.9,569.9,798.9,451.8,798.7
82,822,939.9,737.9,824.7,740.6,377.9,833.0,263.4,831.3,659.2,783.1,542.9,784.6
82,823,1032.3,722.6,916.4,726.5,469.8,817.4,352.9,816.7,750.4,768.0,632.7,769.6
82,824,1123.7,708.6,1012.2,712.9,560.2,800.3,442.5,801.0,840.2,753.3,722.2,755.3
82,825,1218.9,695.8,1109.2,700.9,649.6,785.0,532.8,786.0,930.5,738.4,814.9,741.2
83,830,931.2,614.7,785.3,615.1,364.0,597.1,252.2,597.6,623.9,604.3,495.1,603.8
83,831,1043.9,618.0,892.6,620.1,442.7,600.3,327.6,599.5,717.4,607.0,584.4,607.8
83,832,1167.4,622.4,1010.4,625.5,526.0,601.6,405.3,601.9,814.4,610.5,676.4,611.7
84,840,854.6,881.1,661.4,884.7,177.9,783.6,20.4,781.1,547.5,784.3,400.8,784.5
84,841,1041.7,914.6,840.0,920.0,243.3,791.8,81.8,790.4,612.0,844.3,431.7,844.8
84,842,1191.9,941.1,983.4,947.0,350.7,805.8,182.8,805.4,733.0,862.0,545.8,864.7
85,850,1015.5,319.7,808.9,318.5,253.5,455.4,66.2,455.6,623.0,391.0,424.8,390.2
85,851,1158.2,294.1,949.1,291.9,378.2,432.8,185.4,433.6,752.1,368.5,550.2,368.2
86,860,1255.6,523.0,1026.9,523.3,416.0,635.3,113.1,637.5,869.0,572.6,610.4,574.6
87,870,900.8,619.8,758.5,622.0,356.9,772.2,93.5,774.2,686.8,677.8,497.9,679.0
87,871,957.2,605.6,827.3,607.1,487.0,734.7,254.6,735.9,768.3,654.8,596.7,657.1
87,872,1010.0,592.6,890.7,592.3,596.4,702.0,388.6,704.2,840.0,636.5,684.3,637.6
87,873,1055.7,578.4,947.3,581.0,689.7,676.4,501.9,677.4,903.6,618.8,761.4,621.2
88,880,943.1,670.0,772.3,672.3,249.5,699.3,4.0,699.5,643.0,680.5,439.5,683.5
88,881,1009.4,668.7,844.9,670.8,446.0,688.2,220.1,690.0,692.2,657.0,525.7,658.4
88,882,1120.2,664.6,970.5,667.8,540.5,684.9,326.8,685.4,861.3,673.5,682.5,675.2
88,883,1201.8,664.2,1061.6,666.4,663.9,679.6,461.9,682.0,958.2,670.4,789.9,671.9
88,884,1278.9,660.6,1149.0,666.2,775.3,675.1,586.9,677.5,1050.2,668.0,891.9,670.6
89,890,900.4,836.9,734.6,839.9,273.6,790.3,93.2,789.6,596.4,811.9,425.0,813.5
89,891,1010.9,847.8,848.5,852.8,398.6,798.7,221.4,798.2,712.7,822.3,541.6,823.4
89,892,1120.5,860.0,962.8,866.4,520.1,806.7,344.3,807.3,826.1,831.8,657.4,834.6
89,893,1231.2,871.6,1078.4,878.4,636.7,815.7,464.3,816.9,936.5,842.4,773.0,845.0
90,900,668.2,858.3,515.0,860.3,191.4,836.8,60.2,831.1,459.9,815.1,333.9,815.8
90,901,804.1,866.3,643.3,869.9,260.8,838.9,127.1,836.5,520.7,849.3,373.0,849.8
90,902,920.4,874.6,755.7,878.3,357.4,843.3,218.4,840.4,622.3,855.8,471.5,856.0
90,903,1008.4,880.4,841.4,886.3,482.5,848.3,336.7,847.6,745.8,827.4,608.0,829.6
90,904,1172.0,895.7,998.4,901.6,556.4,851.8,406.1,853.2,843.0,869.3,682.3,872.6
91,910,937.0,927.6,768.4,933.2,234.3,853.0,81.0,850.5,578.6,886.9,417.3,887.7
91,911,1011.1,938.2,842.5,945.1,385.4,866.3,228.0,866.8,695.4,850.6,559.0,853.4
92,920,840.4,139.2,699.1,133.7,388.5,63.9,275.4,65.7,600.1,99.6,473.2,99.4
92,921,944.7,154.8,796.9,149.4,465.7,76.3,348.7,77.8,688.9,116.6,557.1,113.1
92,922,1054.7,169.8,901.6,164.9,548.8,91.2,424.9,92.2,781.1,129.3,643.5,127.3
92,923,1172.9,186.5,1016.6,181.0,634.5,106.5,504.2,103.5,880.8,144.3,737.9,140.9
92,924,1272.2,198.1,1111.7,194.0,746.8,124.0,611.1,120.4,993.7,184.6,860.5,180.7
93,930,1046.3,629.9,888.3,631.7,595.7,585.3,478.8,586.6,829.8,596.7,707.7,598.8
93,931,1200.6,645.6,1028.5,649.7,657.4,590.0,535.9,590.4,893.3,615.1,748.5,615.1
94,940,669.8,452.9,513.0,452.5,165.3,647.3,44.2,644.8,403.5,555.2,265.4,554.6
94,941,771.5,413.2,608.7,412.8,244.5,615.7,120.1,613.6,492.4,519.3,346.9,520.7
94,942,879.4,371.0,710.1,371.3,329.0,583.2,194.9,582.8,585.0,485.4,433.1,483.9
94,943,960.0,341.4,785.3,339.1,441.6,539.8,299.4,541.2,712.5,450.6,575.8,449.8
94,944,1118.3,279.1,937.0,277.0,503.8,516.2,357.8,515.7,783.8,409.2,621.1,407.3
94,945,1254.9,226.0,1064.4,221.6,595.7,480.9,444.1,480.8,892.2,367.8,723.5,366.6
95,950,984.8,333.0,714.3,332.1,234.7,231.1,18.0,231.8,580.3,280.3,338.6,279.6
95,951,1167.1,356.0,883.7,354.1,361.2,249.9,135.3,248.8,726.4,299.6,474.0,299.8
96,960,975.8,607.5,824.1,609.0,233.1,700.0,26.9,698.5,645.3,646.2,468.7,648.4
96,961,1066.8,597.7,925.1,597.1,372.0,681.2,176.5,680.7,754.2,634.4,585.4,633.5
96,962,1155.8,586.9,1019.2,589.2,501.6,665.0,313.5,664.0,857.7,620.2,695.1,621.1
96,963,1242.2,576.2,1114.3,580.6,617.4,649.5,440.4,651.4,954.1,608.7,799.2,611.3
97,970,1114.1,228.7,922.3,225.0,388.8,43.0,103.4,41.9,800.8,152.7,570.2,149.6
97,971,1209.7,252.5,1031.1,246.6,548.9,87.0,286.8,84.5,918.0,181.9,702.8,178.0
98,980,997.1,273.5,821.0,272.1,289.2,241.1,87.0,241.8,659.8,261.0,470.5,259.5
98,981,1113.4,277.5,941.5,274.5,424.9,249.3,228.4,248.4,781.2,267.1,596.3,264.4
98,982,1227.0,280.4,1058.7,277.0,553.9,255.7,362.7,254.0,899.7,271.1,719.5,268.8
99,990,1115.7,137.2,895.0,132.6,379.6,75.5,104.9,73.6,777.5,111.0,531.6,109.5
99,991,1239.6,144.3,1031.0,139.1,546.6,91.0,282.8,89.1,914.9,122.7,679.7,119.3
100,1000,978.5,145.5,798.1,141.1,233.7,220.3,16.5,222.2,632.0,183.7,434.0,182.8
100,1001,1087.4,130.7,915.3,124.4,377.2,208.1,166.3,208.1,753.3,171.0,563.4,169.0
100,1002,1162.5,122.8,994.2,117.4,551.9,191.7,351.7,189.2,817.1,192.2,659.1,189.2
101,1010,682.9,515.3,389.3,515.0,201.4,335.0,31.3,337.3,397.1,408.9,176.4,409.6
101,1011,787.7,552.7,468.3,553.3,285.7,367.7,94.7,367.7,597.1,446.6,380.5,444.4
101,1012,1010.0,635.7,631.8,637.6,340.2,386.9,134.0,387.7,598.9,482.1,324.4,483.3
101,1013,1247.6,724.4,802.9,725.4,423.7,418.5,195.6,419.9,724.6,529.6,419.7,529.9
102,1020,855.9,208.5,739.6,205.0,217.2,75.2,44.8,77.9,579.0,152.7,439.4,152.1
103,1030,1194.8,457.8,965.9,456.9,530.7,374.2,141.7,372.2,790.8,431.6,546.2,431.0
104,1040,701.6,72.9,520.2,71.8,282.3,238.0,170.5,242.2,460.9,170.6,319.5,169.8
104,1041,807.3,28.7,609.5,25.1,339.1,218.0,217.6,217.4,537.2,139.8,383.4,139.3
105,1050,680.5,459.0,567.8,458.9,227.3,443.7,73.6,443.7,435.4,454.8,319.5,453.1
106,1060,1071.7,922.9,945.7,931.0,595.1,957.6,453.1,959.2,839.0,937.5,703.9,942.0
106,1061,1164.6,919.3,1044.0,927.3,696.0,949.4,558.4,952.2,934.4,931.2,803.4,938.2
106,1062,1257.9,914.0,1141.6,924.0,795.0,942.2,658.5,945.7,1027.5,926.5,902.8,933.4
107,1070,713.6,260.7,560.7,259.6,144.6,344.0,31.1,346.8,409.7,306.8,276.9,306.7
107,1071,821.0,244.4,660.3,243.3,227.7,332.3,104.8,333.8,503.4,293.0,362.3,294.4
107,1072,934.9,226.6,771.2,222.8,310.7,321.2,184.3,322.7,598.8,277.7,452.2,278.4
107,1073,1060.1,205.7,888.2,202.7,400.1,307.5,266.5,308.7,701.2,262.4,547.5,263.4
107,1074,1194.6,183.9,1015.6,178.6,491.0,294.8,351.1,294.3,807.4,246.4,648.7,245.1
108,1080,791.3,750.6,642.9,753.3,175.0,617.0,51.9,614.6,473.1,678.2,335.5,678.4
108,1081,898.6,774.9,747.6,778.5,268.2,634.5,139.2,633.8,570.0,701.2,429.1,702.0
108,1082,1009.5,802.6,855.9,805.6,362.0,655.1,229.3,654.0,670.1,722.8,525.8,723.0
108,1083,1127.0,829.8,971.6,835.4,456.4,675.0,319.3,673.9,772.3,746.3,625.6,747.5
108,1084,1251.5,861.3,1093.1,868.6,552.8,696.3,412.9,697.0,879.1,770.5,729.2,773.9
109,1090,1153.9,755.6,1001.3,760.5,263.7,651.8,93.4,651.9,722.3,703.1,557.8,702.4
109,1091,1263.9,769.4,1114.7,776.6,384.7,663.5,215.1,664.1,833.1,715.0,671.0,717.9
110,1100,870.0,143.0,719.7,139.6,227.9,79.9,57.1,83.4,565.7,117.1,407.2,117.4
110,1101,970.2,152.5,824.2,147.4,353.5,96.1,185.4,96.9,676.5,126.8,519.0,125.0
110,1102,1069.5,158.7,928.7,152.8,470.7,106.6,307.1,107.1,780.9,136.7,629.1,133.6
110,1103,1166.3,165.7,1032.0,160.1,582.5,118.2,423.9,119.0,884.0,144.9,734.7,141.2
110,1104,1236.4,170.8,1106.1,163.3,720.4,131.5,564.9,130.9,935.5,181.2,810.3,177.1
111,1110,1113.6,92.0,867.1,86.8,271.6,119.8,74.9,121.5,656.4,111.9,438.4,108.7
112,1120,1070.5,583.7,886.6,583.5,281.9,433.3,79.9,432.8,689.2,510.7,495.4,511.4
112,1121,1189.3,607.8,1009.4,609.8,416.8,458.3,215.8,457.3,810.7,533.4,621.2,534.6
113,1130,889.6,124.5,776.3,120.0,309.0,55.2,130.8,56.3,644.2,97.0,503.5,96.4
114,1140,795.5,296.8,670.7,294.8,275.5,269.0,89.2,269.2,574.0,284.8,420.7,284.0
114,1141,864.0,299.8,749.0,298.4,396.7,276.3,222.6,276.8,662.3,289.9,519.3,288.8
115,1150,970.5,185.6,823.9,181.0,274.8,216.1,119.4,218.4,634.7,203.8,482.2,202.2
115,1151,1072.0,177.2,930.5,171.7,391.2,213.4,234.2,214.6,739.4,197.1,589.6,196.2
115,1152,1175.5,170.5,1037.5,163.9,503.1,207.5,347.6,209.1,843.5,191.7,694.6,189.8
115,1153,1278.5,163.9,1145.9,156.1,609.1,203.5,458.1,203.2,946.2,185.6,801.7,182.5
116,1160,791.6,828.9,664.6,830.9,209.5,910.5,38.2,908.3,535.5,862.4,387.0,863.7
116,1161,871.4,819.7,750.2,823.6,337.0,889.9,172.6,891.0,631.5,848.9,490.8,848.9
116,1162,945.5,809.9,833.2,812.9,449.1,874.7,293.2,874.8,721.5,838.8,586.8,837.8
117,1170,704.9,646.8,513.6,648.1,251.6,584.4,141.3,584.6,443.3,610.3,295.7,610.2
117,1171,819.1,662.7,604.9,663.6,310.4,593.7,185.4,593.1,520.5,620.4,357.7,621.0
117,1172,947.3,681.7,712.9,683.4,370.2,600.9,236.0,600.6,604.5,632.1,428.8,632.7
117,1173,1063.2,700.1,807.0,699.8,454.8,611.5,304.3,611.1,773.0,631.8,599.2,634.3
118,1180,1109.1,241.4,935.3,238.1,393.7,240.5,139.8,238.5,795.7,243.4,587.5,241.8
118,1181,1201.5,239.9,1037.4,236.5,540.8,242.3,305.1,240.6,908.7,243.2,711.0,239.8
119,1190,631.9,63.6,496.6,60.6,168.9,107.6,54.5,112.6,420.8,111.0,307.8,112.5
119,1191,744.6,48.0,608.8,46.8,243.5,101.4,125.0,105.6,488.4,77.0,359.2,77.6
119,1192,847.4,36.3,707.7,33.0,335.4,92.6,211.8,93.9,582.9,67.9,451.0,66.3
119,1193,952.4,22.5,813.2,16.3,427.5,83.8,300.3,86.4,680.6,55.6,545.0,54.7
119,1194,1063.3,6.9,919.9,-0.4,522.0,75.8,393.2,75.2,780.6,45.7,641.9,41.1
120,1200,797.8,681.3,652.0,682.3,197.1,634.8,65.9,633.5,494.2,655.9,355.5,656.6
120,1201,881.7,686.9,735.6,691.4,319.0,642.0,182.9,642.4,605.7,650.6,480.0,650.1
120,1202,992.2,698.1,846.6,700.6,417.0,650.2,278.6,649.9,701.7,657.3,572.7,658.8
120,1203,1124.9,709.0,976.9,713.3,499.5,654.5,361.6,655.9,802.2,681.6,657.8,683.0
120,1204,1242.7,721.1,1095.4,726.8,602.1,663.2,461.0,665.1,908.7,690.6,762.7,692.2
121,1210,939.2,143.2,767.6,137.1,303.3,63.5,117.8,64.6,632.2,107.5,451.5,104.2
121,1211,1056.6,153.2,887.6,148.5,431.2,81.3,246.0,80.2,750.3,121.4,573.7,118.8
121,1212,1169.8,164.0,1007.4,159.3,555.9,97.7,373.5,97.1,866.4,134.2,693.3,129.6
122,1220,937.1,698.5,771.4,703.2,208.4,678.9,33.1,677.6,582.7,687.2,409.7,687.8
122,1221,1054.7,707.0,889.8,710.9,333.1,681.2,159.8,679.5,697.9,690.3,526.7,692.3
122,1222,1171.7,712.2,1008.4,716.5,453.6,684.8,280.1,683.5,814.3,695.5,644.8,697.6
123,1230,613.7,289.9,475.1,290.0,109.4,361.2,2.0,364.3,352.5,328.3,228.4,328.9
123,1231,712.2,275.7,569.9,273.9,194.2,352.1,79.8,353.1,441.6,315.6,312.9,316.0
123,1232,815.7,258.6,667.0,258.5,278.9,338.5,161.2,340.6,534.6,304.0,400.4,302.1
123,1233,923.3,240.7,772.0,240.2,366.5,326.7,242.6,327.5,628.7,286.5,491.4,286.4
123,1234,1038.4,224.3,884.9,219.3,456.5,313.0,326.1,314.3,729.3,273.5,584.9,271.9
123,1235,1161.7,202.9,1002.0,198.9,548.6,299.4,414.5,299.4,833.4,256.9,685.0,254.8
124,1240,1093.2,116.4,958.5,109.8,562.9,15.1,424.3,15.9,825.3,68.9,688.1,65.3
124,1241,1195.8,135.5,1064.2,127.7,661.3,36.3,524.4,33.6,926.1,87.4,788.6,82.8
125,1250,1078.8,561.6,883.5,560.7,246.3,485.3,22.6,486.1,681.5,523.8,475.1,524.0
125,1251,1200.5,571.2,1012.4,572.0,393.1,498.0,176.1,499.5,810.1,535.8,608.9,536.0
126,1260,813.6,356.5,657.2,356.8,205.0,285.4,56.3,286.7,509.7,321.1,356.1,322.7
126,1261,923.2,368.5,766.7,367.6,313.8,299.7,164.0,299.9,617.3,335.6,462.1,334.9
126,1262,1036.0,380.9,881.0,379.2,422.6,312.1,271.3,313.2,725.0,347.2,570.3,345.6
126,1263,1152.2,392.4,996.3,392.5,531.0,325.2,377.3,325.8,832.9,359.7,678.7,358.9
126,1264,1271.1,406.1,1116.7,404.2,638.0,337.4,483.7,337.8,945.4,372.2,789.1,369.8
127,1270,674.0,224.9,561.2,225.2,142.4,198.5,15.4,202.5,425.3,213.1,305.6,215.5
128,1280,1236.2,408.3,1024.4,406.7,337.9,368.9,104.9,369.4,796.0,390.2,571.9,390.4
129,1290,750.5,869.7,631.4,870.3,163.5,897.9,45.1,892.1,465.2,880.0,344.1,877.9
129,1291,842.1,866.1,723.9,871.3,262.8,890.1,144.0,888.2,559.2,874.3,439.4,875.1
129,1292,932.5,865.9,817.3,869.8,360.9,885.9,241.4,883.0,650.4,872.9,530.4,873.3
129,1293,1023.4,864.6,909.2,870.1,456.9,881.6,335.6,879.5,742.8,870.9,624.7,872.3
129,1294,1206.4,862.8,1100.3,871.2,644.0,872.8,521.7,874.0,924.2,865.2,808.9,870.0
130,1300,783.4,314.0,664.6,312.2,171.6,390.7,20.7,392.2,508.5,349.6,374.8,348.2
130,1301,862.0,302.6,749.2,299.5,289.0,376.6,142.6,377.2,600.4,336.4,471.5,337.8
131,1310,754.1,666.6,636.5,666.8,215.7,748.6,95.7,745.7,491.8,705.8,370.6,705.8
131,1311,843.7,653.2,725.1,653.6,314.6,733.3,193.8,730.4,584.1,690.1,464.8,692.1
131,1312,935.8,639.4,817.3,643.1,412.0,718.9,290.2,717.6,674.9,677.5,556.2,678.7
131,1313,1025.6,628.2,911.4,631.1,504.9,703.7,383.9,703.0,767.2,664.2,647.8,664.2
132,1320,780.2,525.3,603.7,523.9,156.2,661.0,31.3,657.2,439.9,597.5,290.4,597.9
132,1321,898.8,500.7,712.7,500.5,238.2,642.2,104.5,641.6,535.0,577.2,378.1,578.1
132,1322,1028.7,472.5,832.8,474.3,320.7,622.8,180.9,622.7,634.9,556.4,469.1,556.7
132,1323,1171.9,443.5,964.7,443.3,410.0,604.8,262.4,604.6,743.3,534.1,567.6,532.8
133,1330,749.0,104.2,614.8,102.8,269.7,12.9,64.4,13.6,482.9,95.4,337.1,96.0
133,1331,817.8,116.4,695.2,112.9,388.6,37.8,199.5,37.9,573.2,108.3,436.2,107.0
133,1332,871.4,125.6,758.9,122.5,505.4,58.4,336.2,59.2,638.2,125.0,514.7,122.3
134,1340,843.8,778.5,718.9,780.6,305.1,703.2,183.5,701.8,575.5,738.8,451.2,739.4
134,1341,940.5,792.2,815.4,794.9,402.0,716.0,277.6,716.2,668.1,752.5,543.0,753.3
134,1342,1035.2,807.5,914.4,813.0,493.6,728.0,370.4,728.0,764.4,765.4,638.0,767.7
134,1343,1134.4,823.5,1013.8,830.7,587.2,740.5,463.8,741.4,856.8,778.9,732.1,782.4
134,1344,1235.7,839.7,1116.3,846.2,682.1,753.9,556.5,755.1,953.2,794.6,828.6,798.7
135,1350,889.0,703.6,735.9,707.5,285.5,714.9,116.7,714.2,588.4,689.1,445.8,689.6
135,1351,1013.3,703.9,864.6,706.1,383.4,713.6,217.8,709.7,710.5,706.1,550.5,706.8
135,1352,1116.9,702.7,971.8,706.4,500.4,709.6,336.3,709.4,817.6,703.2,661.8,706.5
135,1353,1220.0,702.8,1079.4,706.5,613.1,707.1,452.0,708.8,921.5,703.4,768.7,705.8
136,1360,740.4,381.3,576.1,381.3,159.0,323.8,11.7,326.7,481.7,366.6,349.4,366.7
136,1361,898.2,397.5,730.0,396.8,226.1,330.5,75.0,331.8,554.7,364.1,395.4,364.5
136,1362,1018.7,406.7,850.1,407.4,334.4,344.1,180.9,342.8,665.7,374.5,502.2,374.4
136,1363,1145.9,419.4,972.4,418.4,442.5,352.4,283.3,353.0,778.7,386.2,612.4,386.2
136,1364,1275.7,431.7,1102.9,430.5,550.1,363.7,390.4,363.9,894.0,397.1,726.3,395.8
137,1370,705.3,690.0,579.3,690.8,137.6,756.7,6.6,753.8,431.5,720.8,301.6,718.7
137,1371,798.8,679.8,674.7,680.6,244.5,743.1,112.2,739.9,531.3,709.4,402.7,708.9
137,1372,864.3,672.5,739.9,674.6,378.0,728.2,246.7,725.4,618.5,679.5,506.5,681.1
137,1373,983.0,661.3,861.7,665.4,447.5,719.4,318.0,716.9,721.7,688.0,594.6,688.3
137,1374,1165.3,643.5,1050.9,648.1,643.0,696.7,514.7,696.7,906.7,668.0,784.0,669.4
137,1375,1256.6,635.7,1147.3,640.8,736.6,686.8,609.8,687.3,996.2,658.7,877.7,662.6
138,1380,687.3,505.0,574.3,505.0,147.6,530.0,19.4,528.7,439.2,514.9,317.7,515.4
139,1390,897.4,163.2,758.0,159.3,398.6,18.6,213.2,20.6,673.5,98.8,512.8,97.4
139,1391,975.4,184.6,847.1,180.0,517.1,55.1,341.6,54.6,768.2,127.0,617.2,124.7
139,1392,1053.3,203.6,929.5,199.6,624.3,85.5,460.0,85.0,856.0,151.9,713.7,147.3
139,1393,1123.8,223.1,1010.5,217.4,723.2,114.3,568.3,112.6,939.3,174.2,805.1,169.7
139,1394,1191.4,240.3,1085.3,233.8,815.5,138.6,667.6,136.9,1015.6,196.3,890.1,190.7
140,1400,756.0,567.6,619.3,566.7,243.8,450.7,81.5,450.6,520.4,513.4,370.6,512.9
140,1401,826.4,583.2,697.3,583.4,376.6,481.2,222.4,481.4,593.5,532.0,465.2,531.4
140,1402,921.2,606.8,799.6,608.4,466.8,500.7,316.8,501.9,709.4,556.1,573.4,557.0
140,1403,983.8,620.9,864.7,621.6,588.6,528.8,445.8,529.5,759.9,569.3,640.9,570.0
140,1404,1076.7,642.6,966.3,644.7,663.4,546.1,524.5,546.9,879.5,597.0,754.4,597.5
141,1410,1104.6,954.6,779.0,959.5,309.2,713.9,72.6,715.1,655.2,814.0,381.4,816.3
142,1420,702.6,105.7,568.7,104.5,306.3,207.1,74.6,205.1,543.9,147.4,370.4,146.6
142,1421,751.9,94.6,628.6,90.8,408.8,181.1,203.0,180.4,609.6,129.7,454.6,131.3
142,1422,780.1,85.0,665.5,82.9,520.7,152.6,343.0,152.7,577.9,133.5,449.0,135.1
143,1430,1077.1,278.9,871.8,277.7,493.4,361.4,158.2,360.0,835.9,314.8,577.9,313.0
143,1431,1156.3,267.7,968.2,264.4,647.1,339.3,350.2,340.1,940.9,300.1,708.1,297.0
143,1432,1228.5,257.9,1055.9,253.4,778.2,321.9,508.0,320.5,1034.3,285.1,821.1,283.4
144,1440,955.7,534.6,809.3,535.5,279.2,399.5,104.0,399.1,639.4,470.0,479.1,472.1
144,1441,1050.5,554.1,909.6,557.0,400.6,424.4,231.3,424.1,742.8,492.5,588.6,492.0
144,1442,1142.8,572.3,1007.6,574.3,516.1,447.0,349.9,447.3,843.9,512.8,693.0,513.9
144,1443,1233.5,592.3,1104.4,593.5,627.0,469.1,463.8,468.0,942.1,533.1,797.1,532.3
145,1450,789.4,496.1,661.6,495.9,164.9,427.1,29.3,426.5,490.5,463.8,357.5,461.6
145,1451,882.1,506.8,757.7,505.5,272.8,439.3,137.7,438.3,589.2,473.8,456.2,472.7
145,1452,975.2,516.2,852.3,517.9,378.2,450.5,242.4,449.8,683.9,483.9,555.9,484.6
145,1453,1067.6,528.2,947.7,528.1,479.5,459.4,345.8,460.7,778.1,494.2,651.0,494.6
145,1454,1159.9,537.7,1044.1,539.8,577.9,472.2,445.1,472.8,872.8,503.7,745.5,506.4
145,1455,1251.9,547.9,1137.2,548.8,672.8,483.8,544.1,482.1,964.1,517.9,841.5,516.7
146,1460,756.3,910.9,595.0,914.3,173.9,863.5,21.4,860.4,464.6,884.6,308.5,883.8
146,1461,868.1,923.3,708.4,927.7,284.7,871.6,132.5,868.7,575.6,892.7,416.9,893.9
146,1462,983.2,937.2,823.1,943.3,395.3,878.6,239.4,878.6,685.2,904.7,526.2,906.5
146,1463,1081.7,947.4,920.9,954.4,524.6,889.3,366.9,889.6,790.5,884.4,644.9,888.3
147,1470,719.9,765.6,605.9,768.4,209.4,795.7,95.2,792.9,470.6,779.7,354.6,777.0
147,1471,810.5,762.4,694.2,765.6,307.7,788.8,189.5,785.6,563.2,773.4,447.1,775.0
147,1472,898.3,758.5,785.1,761.2,400.2,782.8,285.8,781.0,654.3,768.9,538.9,769.6
147,1473,986.6,756.0,876.4,758.6,495.3,776.1,377.9,776.6,743.4,764.6,629.0,767.7
147,1474,1076.2,752.6,968.5,758.8,587.2,774.0,468.4,773.0,832.2,760.8,719.1,763.1
148,1480,1110.6,508.5,908.9,506.7,347.6,715.8,112.3,716.4,748.8,603.9,529.2,605.6
148,1481,1234.4,475.3,1035.4,473.4,495.3,674.0,265.8,675.3,876.2,568.8,664.8,571.4
149,1490,768.1,205.5,598.4,202.5,150.3,192.7,5.3,196.9,449.3,200.3,291.9,201.4
149,1491,885.8,205.4,712.6,204.7,253.5,196.4,105.3,197.8,557.8,201.9,395.3,202.5
149,1492,1009.1,206.8,833.5,201.4,356.7,199.4,204.9,199.7,668.0,203.5,502.9,203.1
149,1493,1139.3,205.2,960.4,201.4,463.8,201.3,307.6,201.4,784.0,206.6,614.9,204.5
149,1494,1278.8,205.3,1094.3,199.1,573.9,203.8,412.1,202.9,902.3,206.3,730.1,204.1
150,1500,731.9,485.0,563.1,484.6,164.5,476.0,34.5,475.7,431.2,481.6,282.5,481.1
150,1501,849.5,487.1,674.2,486.8,253.9,477.8,117.9,476.8,532.4,481.6,374.0,482.1
150,1502,972.6,488.9,792.0,488.0,345.4,479.6,202.9,478.4,634.8,482.8,472.4,483.4
150,1503,1058.9,489.8,872.3,489.4,477.3,481.0,324.1,482.5,771.6,483.7,628.0,484.2
150,1504,1257.2,492.4,1057.1,493.4,542.3,482.0,384.2,481.6,862.7,486.2,685.7,486.3
