# The old town of Wexcombe. Coordinates are metres east and north of Market Cross.
corner market      0    0
corner exchange   90   10
corner mill-top  180   20
corner fish-top  300   30
corner east-gate 420   20
corner mill      175  110
corner mill-foot 170  200
corner fish-mid  310  120
corner fish-foot 305  215
corner quay      430  230
corner west-end  -10  190
corner bridge    165  270
corner green     160  340
corner castle     40  380
corner ford      -20  290

street High Street: market exchange mill-top fish-top east-gate
street Mill Lane: mill-top mill mill-foot
street Fish Street: fish-top fish-mid fish-foot
street Wall Walk: east-gate quay
street Dyers Row: west-end mill-foot fish-foot quay
street West Street: market west-end
street Bridge Street: mill-foot bridge green
street Castle Hill: green castle
street Ford Lane: west-end ford castle

place Market Cross: market
sight the Corn Exchange: exchange
sight the Old Mill: mill
sight St Anne's Church: fish-mid
sight the Town Quay: quay
sight the Packhorse Bridge: bridge
sight Wexcombe Castle: castle
