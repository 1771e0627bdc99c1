time,event,vehicle,wheel,sensor
2026-10-19,warning-light,van-7,,
2026-10-31,repair,van-7,RR,
2026-11-06,warning-light,van-7,,
2026-11-17,repair,,,7A03
