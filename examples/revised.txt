A Walk Through Old Wexcombe

Total distance: 1.144 km. Start at Market Cross.

1. Head east along High Street for 182 m. The Corn Exchange, on your left, was
   paid for by a brewer who never once went inside.

2. [Detour: the way along Mill Lane is closed. Missed: the Old Mill.]
   Go straight on along High Street and follow it for 120 m to Fish Street.
   [Missed: the Old Mill.] The Old Mill
   ground flour until 1920. Its wheel still turns on feast days.

3. Turn left into Fish Street and follow it for 186 m to Dyers Row.

4. Turn right into Dyers Row, where the gutters once ran blue, and walk 126 m
   to the Town Quay. Barges left here with flour from the mill (see step 2).

5. Turn back along Dyers Row for 260 m, then turn right into Bridge Street.
   The Packhorse Bridge is just wide enough for one pony and no opinions.

6. After 140 m, turn left into Castle Hill and climb 130 m to Wexcombe Castle.
   From the keep you can see the quay of step 4.

The tea room by the gatehouse is open until five.
