vehicle,wheel,pressure_kpa
,,240
van-7,RL,250
van-7,RR,310
