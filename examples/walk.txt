A Walk Through Old Wexcombe

Total distance: 1.15 km. Start at Market Cross.

1. Head east along High Street for 180 m. The Corn Exchange, on your left, was
   paid for by a brewer who never once went inside.

2. Turn left into Mill Lane and follow it for 180 m to Dyers Row. The Old Mill
   ground flour until 1920. Its wheel still turns on feast days.

3. Turn right into Dyers Row, where the gutters once ran blue, and walk 260 m
   to the Town Quay. Barges left here with flour from the mill (see step 2).

4. Turn back along Dyers Row for 260 m, then turn right into Bridge Street.
   The Packhorse Bridge is just wide enough for one pony and no opinions.

5. After 140 m, turn left into Castle Hill and climb 130 m to Wexcombe Castle.
   From the keep you can see the quay of step 3.

The tea room by the gatehouse is open until five.
