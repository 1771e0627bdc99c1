4 tires on 1 vehicle, 2026-10-01 to 2026-11-29

Leak episodes
VEHICLE  WHEEL        SENSOR  BEGAN             RATE         LOWEST   REFILLS  STATE
van-7    RL           7A03    about 2026-11-09  2.0 kPa/day  215 kPa  1        OPEN, fell until 2026-11-29
van-7    RR (was FL)  7A01    about 2026-10-09  3.5 kPa/day  198 kPa  2        closed, steady from 2026-10-31

Repairs
VEHICLE  WHEEL  SENSOR  DATE        RESULT
van-7    RR     7A01    2026-10-31  held, steady for 29 days
van-7    RL     7A03    2026-11-17  DID NOT HOLD, losing 2.0 kPa/day by 2026-11-17

Warning lights
VEHICLE  DATE        LOWEST TIRE  READING           CAUSE
van-7    2026-10-19  FL 7A01      192 kPa at 9 °C   LEAK: 203 kPa when adjusted, usually 241 kPa
van-7    2026-11-06  FR 7A02      203 kPa at -8 °C  cold: 235 kPa when adjusted, usually 240 kPa
