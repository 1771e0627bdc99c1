4 tires on 1 vehicle, 2026-10-01 to 2026-11-29

Work list
VEHICLE  WHEEL  SENSOR  HEARD       PRESSURE  PLACARD  LOW BY      WHY
van-7    RR     7A01    2026-11-29  240 kPa   310 kPa  now         LOW
van-7    RL     7A03    2026-11-29  218 kPa   250 kPa  2026-12-08  leaking
