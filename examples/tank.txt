volume: 120 L
start: NO3 10 mg/L, K 5 mg/L, Fe 0 mg/L

fertilizer KNO3: NO3 613 mg/g, K 387 mg/g
fertilizer Trace Mix: Fe 1.2 mg/mL

water tap: NO3 5 mg/L, K 2 mg/L
water RO: pure
