A Walk Through Old Wexcombe

Detour: the way along Mill Lane is closed. Missed: the Old Mill.
Skip the directions in steps 2 to 3.
From the corner of High Street and Mill Lane:
- Go straight on along High Street and follow it for 120 m to Fish Street.
- Turn left into Fish Street and follow it for 186 m to Dyers Row.
  See St Anne's Church.
- Turn right into Dyers Row and follow it for 126 m to the Town Quay.
  See the Town Quay (step 3).
Then go on from step 4.

Total distance: 1,142 m.
