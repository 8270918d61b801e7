// The recordings for auto_max_age.tests, each with its own pace.

// A snapshot every two minutes, with a gap of three hours.
pub const two_minutes = """
  time_ms,bid_price_1,ask_price_1,bid_size_1,ask_size_1
  1767225600000,100.00,100.01,4,9
  1767225720000,99.99,100.00,8,2
  1767225840000,100.02,100.03,8,5
  1767225960000,100.05,100.06,8,9
  1767226080000,100.02,100.03,3,4
  1767226200000,100.05,100.06,9,7
  1767226320000,100.08,100.09,2,3
  1767226440000,100.11,100.12,1,5
  1767226560000,100.09,100.10,7,7
  1767226680000,100.07,100.08,8,3
  1767226800000,100.09,100.10,3,8
  1767226920000,100.10,100.11,7,5
  1767227040000,100.12,100.13,7,6
  1767227160000,100.09,100.10,4,6
  1767227280000,100.06,100.07,1,5
  1767238080000,100.03,100.04,3,6
  1767238200000,100.00,100.01,2,4
  1767238320000,99.97,99.98,5,5
  1767238440000,99.98,99.99,8,2
  1767238560000,99.96,99.97,7,3
  1767238680000,99.97,99.98,7,2
  1767238800000,99.98,99.99,1,7
  1767238920000,99.95,99.96,9,5
  1767239040000,99.98,99.99,1,5
  1767239160000,99.99,100.00,9,1
  1767239280000,99.98,99.99,5,5
  1767239400000,99.97,99.98,6,6
  1767239520000,99.95,99.96,7,7
  1767239640000,99.93,99.94,7,9
  1767239760000,99.92,99.93,9,5
  1767239880000,99.90,99.91,4,5
  1767240000000,99.88,99.89,9,5
  1767240120000,99.91,99.92,7,6
  1767240240000,99.92,99.93,3,1
  1767240360000,99.95,99.96,8,6
  1767240480000,99.92,99.93,5,8
  1767240600000,99.91,99.92,1,6
  1767240720000,99.89,99.90,5,6
  1767240840000,99.90,99.91,6,6
  1767240960000,99.93,99.94,7,2
  1767241080000,99.92,99.93,3,5
  1767241200000,99.95,99.96,5,4
  1767241320000,99.97,99.98,7,2
  1767241440000,99.98,99.99,6,4
  1767241560000,99.96,99.97,3,2
  1767241680000,99.94,99.95,4,8

  """

// Ten snapshots a second, with a gap of five seconds.
pub const ten_a_second = """
  time_ms,bid_price_1,ask_price_1,bid_size_1,ask_size_1
  1767225600000,100.00,100.01,6,8
  1767225600100,100.02,100.03,4,8
  1767225600200,100.01,100.02,5,4
  1767225600300,100.04,100.05,5,5
  1767225600400,100.02,100.03,5,1
  1767225600500,100.01,100.02,5,1
  1767225600600,100.00,100.01,1,8
  1767225600700,99.98,99.99,5,4
  1767225600800,100.00,100.01,7,2
  1767225600900,100.02,100.03,9,3
  1767225601000,100.05,100.06,1,5
  1767225601100,100.04,100.05,1,9
  1767225601200,100.02,100.03,3,5
  1767225601300,100.04,100.05,8,2
  1767225601400,100.05,100.06,1,8
  1767225601500,100.07,100.08,8,2
  1767225601600,100.05,100.06,2,8
  1767225601700,100.08,100.09,3,4
  1767225601800,100.06,100.07,1,9
  1767225601900,100.05,100.06,7,6
  1767225602000,100.07,100.08,2,4
  1767225602100,100.09,100.10,2,9
  1767225602200,100.08,100.09,7,1
  1767225602300,100.09,100.10,1,7
  1767225602400,100.08,100.09,5,4
  1767225602500,100.07,100.08,4,9
  1767225602600,100.06,100.07,2,3
  1767225602700,100.08,100.09,1,7
  1767225602800,100.06,100.07,8,8
  1767225602900,100.08,100.09,1,4
  1767225603000,100.06,100.07,9,7
  1767225603100,100.05,100.06,2,7
  1767225603200,100.08,100.09,2,8
  1767225603300,100.10,100.11,7,4
  1767225603400,100.09,100.10,7,7
  1767225603500,100.12,100.13,3,6
  1767225603600,100.09,100.10,3,7
  1767225603700,100.08,100.09,1,8
  1767225603800,100.06,100.07,2,2
  1767225603900,100.04,100.05,4,9
  1767225604000,100.01,100.02,8,9
  1767225604100,100.00,100.01,2,2
  1767225604200,99.97,99.98,1,8
  1767225604300,99.96,99.97,1,9
  1767225604400,99.94,99.95,2,6
  1767225604500,99.92,99.93,2,4
  1767225604600,99.91,99.92,1,1
  1767225604700,99.92,99.93,4,1
  1767225604800,99.90,99.91,1,7
  1767225604900,99.93,99.94,9,4
  1767225605000,99.94,99.95,9,5
  1767225610000,99.97,99.98,9,4
  1767225610100,99.99,100.00,6,3
  1767225610200,100.02,100.03,3,2
  1767225610300,100.03,100.04,6,5
  1767225610400,100.00,100.01,2,3
  1767225610500,100.01,100.02,2,4
  1767225610600,100.03,100.04,7,2
  1767225610700,100.02,100.03,8,2
  1767225610800,100.03,100.04,3,3
  1767225610900,100.04,100.05,6,2
  1767225611000,100.01,100.02,7,5
  1767225611100,100.00,100.01,4,6
  1767225611200,99.97,99.98,7,1
  1767225611300,99.99,100.00,2,4
  1767225611400,99.97,99.98,1,4
  1767225611500,99.95,99.96,9,6
  1767225611600,99.96,99.97,7,6
  1767225611700,99.95,99.96,7,4
  1767225611800,99.97,99.98,1,7
  1767225611900,99.96,99.97,8,1
  1767225612000,99.95,99.96,1,3
  1767225612100,99.92,99.93,4,5
  1767225612200,99.89,99.90,7,1
  1767225612300,99.90,99.91,9,9
  1767225612400,99.89,99.90,6,2
  1767225612500,99.92,99.93,8,3
  1767225612600,99.95,99.96,5,7
  1767225612700,99.98,99.99,3,1
  1767225612800,100.00,100.01,8,6
  1767225612900,99.99,100.00,5,7
  1767225613000,99.97,99.98,8,1

  """

// Steps of half a second, two seconds and nine seconds.
pub const uneven_steps = """
  time_ms,bid_price_1,ask_price_1,bid_size_1,ask_size_1
  1767225600000,100.00,100.01,1,2
  1767225600500,99.99,100.00,3,5
  1767225602500,99.97,99.98,1,3
  1767225604500,99.95,99.96,9,6
  1767225613500,99.92,99.93,9,5
  1767225615500,99.91,99.92,6,8
  1767225617500,99.89,99.90,7,9
  1767225618000,99.88,99.89,4,4
  1767225620000,99.89,99.90,3,3
  1767225622000,99.86,99.87,9,9
  1767225631000,99.85,99.86,8,7
  1767225633000,99.88,99.89,6,6
  1767225635000,99.86,99.87,8,3
  1767225635500,99.84,99.85,8,9
  1767225637500,99.83,99.84,8,9
  1767225639500,99.80,99.81,6,8
  1767225648500,99.82,99.83,9,8
  1767225650500,99.80,99.81,6,3
  1767225652500,99.83,99.84,8,5
  1767225653000,99.81,99.82,9,9
  1767225655000,99.78,99.79,7,5
  1767225657000,99.81,99.82,9,6
  1767225666000,99.78,99.79,2,6
  1767225668000,99.81,99.82,4,2
  1767225670000,99.82,99.83,1,5
  1767225670500,99.79,99.80,2,9
  1767225672500,99.78,99.79,4,4
  1767225674500,99.79,99.80,1,1
  1767225683500,99.81,99.82,4,1
  1767225685500,99.82,99.83,2,1
  1767225687500,99.81,99.82,1,6
  1767225688000,99.83,99.84,3,3
  1767225690000,99.80,99.81,7,1
  1767225692000,99.81,99.82,1,1
  1767225701000,99.79,99.80,2,5
  1767225703000,99.77,99.78,5,8
  1767225705000,99.74,99.75,1,5
  1767225705500,99.72,99.73,3,8
  1767225707500,99.73,99.74,6,2
  1767225709500,99.74,99.75,3,9
  1767225718500,99.71,99.72,8,9
  1767225720500,99.73,99.74,6,5
  1767225722500,99.71,99.72,7,1
  1767225723000,99.74,99.75,3,1

  """

// Three snapshots share each time.
pub const in_threes = """
  time_ms,bid_price_1,ask_price_1,bid_size_1,ask_size_1
  1767225600000,100.00,100.01,3,2
  1767225600000,100.02,100.03,8,8
  1767225600000,100.05,100.06,4,2
  1767225603000,100.07,100.08,7,7
  1767225603000,100.04,100.05,1,8
  1767225603000,100.02,100.03,4,2
  1767225606000,100.04,100.05,1,9
  1767225606000,100.03,100.04,7,4
  1767225606000,100.01,100.02,9,4
  1767225609000,99.99,100.00,9,4
  1767225609000,100.01,100.02,4,8
  1767225609000,99.99,100.00,7,9
  1767225612000,100.02,100.03,5,2
  1767225612000,100.05,100.06,9,7
  1767225612000,100.02,100.03,4,5
  1767225615000,100.00,100.01,8,9
  1767225615000,99.98,99.99,1,8
  1767225615000,99.97,99.98,7,7
  1767225618000,100.00,100.01,9,6
  1767225618000,100.01,100.02,9,2
  1767225618000,100.02,100.03,7,6
  1767225621000,100.00,100.01,8,1
  1767225621000,100.02,100.03,7,3
  1767225621000,100.03,100.04,1,4
  1767225624000,100.00,100.01,9,4
  1767225624000,100.02,100.03,6,8
  1767225624000,100.00,100.01,1,7
  1767225627000,99.97,99.98,3,9
  1767225627000,100.00,100.01,1,8
  1767225627000,99.98,99.99,4,9
  1767225630000,99.96,99.97,6,7
  1767225630000,99.98,99.99,9,6
  1767225630000,99.96,99.97,4,3
  1767225633000,99.93,99.94,2,9
  1767225633000,99.95,99.96,2,2
  1767225633000,99.96,99.97,5,4
  1767225636000,99.98,99.99,3,6
  1767225636000,100.00,100.01,3,5
  1767225636000,99.97,99.98,5,5
  1767225639000,99.95,99.96,8,8
  1767225639000,99.96,99.97,7,6
  1767225639000,99.94,99.95,5,2
  1767225642000,99.92,99.93,9,4
  1767225642000,99.95,99.96,1,4
  1767225642000,99.94,99.95,1,3
  1767225645000,99.92,99.93,7,9
  1767225645000,99.91,99.92,9,8
  1767225645000,99.92,99.93,1,7
  1767225648000,99.89,99.90,6,7
  1767225648000,99.88,99.89,3,4
  1767225648000,99.89,99.90,2,5
  1767225651000,99.87,99.88,7,5
  1767225651000,99.88,99.89,1,4
  1767225651000,99.85,99.86,9,1
  1767225654000,99.87,99.88,2,4
  1767225654000,99.84,99.85,7,4
  1767225654000,99.86,99.87,7,5
  1767225657000,99.89,99.90,6,7
  1767225657000,99.91,99.92,4,6
  1767225657000,99.88,99.89,6,7
  1767225660000,99.89,99.90,2,7
  1767225660000,99.86,99.87,9,8
  1767225660000,99.89,99.90,1,2
  1767225663000,99.90,99.91,9,4
  1767225663000,99.88,99.89,9,5
  1767225663000,99.90,99.91,2,5
  1767225666000,99.89,99.90,8,3
  1767225666000,99.92,99.93,2,6
  1767225666000,99.91,99.92,7,3
  1767225669000,99.92,99.93,7,2
  1767225669000,99.95,99.96,2,5
  1767225669000,99.93,99.94,9,2
  1767225672000,99.91,99.92,2,1

  """

// A snapshot each second, of which every other one is crossed.
pub const half_crossed = """
  time_ms,bid_price_1,ask_price_1,bid_size_1,ask_size_1
  1767225600000,100.00,100.01,7,7
  1767225601000,100.01,100.00,9,8
  1767225602000,100.01,100.02,7,5
  1767225603000,100.03,100.02,4,9
  1767225604000,100.03,100.04,3,5
  1767225605000,100.02,100.01,5,9
  1767225606000,100.02,100.03,3,5
  1767225607000,100.01,100.00,6,8
  1767225608000,100.01,100.02,9,2
  1767225609000,100.03,100.02,4,9
  1767225610000,100.03,100.04,8,8
  1767225611000,100.06,100.05,9,1
  1767225612000,100.06,100.07,2,7
  1767225613000,100.03,100.02,1,8
  1767225614000,100.03,100.04,6,4
  1767225615000,100.06,100.05,2,4
  1767225616000,100.06,100.07,4,4
  1767225617000,100.05,100.04,8,2
  1767225618000,100.05,100.06,2,6
  1767225619000,100.02,100.01,8,2
  1767225620000,100.02,100.03,5,9
  1767225621000,100.00,99.99,9,6
  1767225622000,100.00,100.01,9,4
  1767225623000,100.03,100.02,5,8
  1767225624000,100.03,100.04,2,7
  1767225625000,100.01,100.00,5,3
  1767225626000,100.01,100.02,4,3
  1767225627000,100.00,99.99,5,8
  1767225628000,100.00,100.01,2,2
  1767225629000,99.97,99.96,3,1
  1767225630000,99.97,99.98,2,9
  1767225631000,99.94,99.93,9,5
  1767225632000,99.94,99.95,9,4
  1767225633000,99.93,99.92,7,5
  1767225634000,99.93,99.94,8,8
  1767225635000,99.90,99.89,6,2
  1767225636000,99.90,99.91,6,2
  1767225637000,99.92,99.91,6,4
  1767225638000,99.92,99.93,4,1
  1767225639000,99.95,99.94,4,6
  1767225640000,99.95,99.96,3,6
  1767225641000,99.93,99.92,2,3
  1767225642000,99.93,99.94,4,1
  1767225643000,99.96,99.95,9,2
  1767225644000,99.96,99.97,1,2
  1767225645000,99.99,99.98,2,7
  1767225646000,99.99,100.00,2,6
  1767225647000,100.00,99.99,1,4
  1767225648000,100.00,100.01,3,2
  1767225649000,100.02,100.01,1,1
  1767225650000,100.02,100.03,9,7
  1767225651000,100.05,100.04,5,2
  1767225652000,100.05,100.06,4,2
  1767225653000,100.08,100.07,7,3
  1767225654000,100.08,100.09,1,9
  1767225655000,100.10,100.09,2,7
  1767225656000,100.10,100.11,4,5
  1767225657000,100.08,100.07,8,3
  1767225658000,100.08,100.09,4,1
  1767225659000,100.11,100.10,3,6
  1767225660000,100.11,100.12,9,5

  """

// A snapshot each second, with a gap of 14 seconds.
pub const short_outage = """
  time_ms,bid_price_1,ask_price_1,bid_size_1,ask_size_1
  1767225600000,100.00,100.01,1,2
  1767225601000,99.99,100.00,3,5
  1767225602000,99.97,99.98,1,3
  1767225603000,99.95,99.96,9,6
  1767225604000,99.92,99.93,9,5
  1767225605000,99.91,99.92,6,8
  1767225606000,99.89,99.90,7,9
  1767225607000,99.88,99.89,4,4
  1767225608000,99.89,99.90,3,3
  1767225609000,99.86,99.87,9,9
  1767225610000,99.85,99.86,8,7
  1767225611000,99.88,99.89,6,6
  1767225612000,99.86,99.87,8,3
  1767225613000,99.84,99.85,8,9
  1767225614000,99.83,99.84,8,9
  1767225615000,99.80,99.81,6,8
  1767225616000,99.82,99.83,9,8
  1767225617000,99.80,99.81,6,3
  1767225618000,99.83,99.84,8,5
  1767225619000,99.81,99.82,9,9
  1767225620000,99.78,99.79,7,5
  1767225621000,99.81,99.82,9,6
  1767225622000,99.78,99.79,2,6
  1767225623000,99.81,99.82,4,2
  1767225624000,99.82,99.83,1,5
  1767225625000,99.79,99.80,2,9
  1767225626000,99.78,99.79,4,4
  1767225627000,99.79,99.80,1,1
  1767225628000,99.81,99.82,4,1
  1767225629000,99.82,99.83,2,1
  1767225630000,99.81,99.82,1,6
  1767225644000,99.83,99.84,3,3
  1767225645000,99.80,99.81,7,1
  1767225646000,99.81,99.82,1,1
  1767225647000,99.79,99.80,2,5
  1767225648000,99.77,99.78,5,8
  1767225649000,99.74,99.75,1,5
  1767225650000,99.72,99.73,3,8
  1767225651000,99.73,99.74,6,2
  1767225652000,99.74,99.75,3,9
  1767225653000,99.71,99.72,8,9
  1767225654000,99.73,99.74,6,5
  1767225655000,99.71,99.72,7,1
  1767225656000,99.74,99.75,3,1
  1767225657000,99.76,99.77,3,3
  1767225658000,99.77,99.78,4,9
  1767225659000,99.74,99.75,4,4
  1767225660000,99.77,99.78,5,2
  1767225661000,99.80,99.81,6,5
  1767225662000,99.83,99.84,9,1
  1767225663000,99.84,99.85,7,3
  1767225664000,99.85,99.86,2,4
  1767225665000,99.86,99.87,3,4
  1767225666000,99.87,99.88,9,8
  1767225667000,99.89,99.90,7,4
  1767225668000,99.86,99.87,4,7
  1767225669000,99.84,99.85,1,7
  1767225670000,99.81,99.82,2,8
  1767225671000,99.83,99.84,2,6
  1767225672000,99.81,99.82,6,5
  1767225673000,99.80,99.81,7,2
  1767225674000,99.81,99.82,1,8
  1767225675000,99.80,99.81,8,8
  1767225676000,99.79,99.80,2,1
  1767225677000,99.81,99.82,5,2
  1767225678000,99.80,99.81,4,2
  1767225679000,99.83,99.84,8,3
  1767225680000,99.85,99.86,2,5
  1767225681000,99.86,99.87,6,7
  1767225682000,99.85,99.86,1,8
  1767225683000,99.84,99.85,8,5
  1767225684000,99.82,99.83,3,6
  1767225685000,99.80,99.81,8,7
  1767225686000,99.78,99.79,5,7
  1767225687000,99.79,99.80,5,9
  1767225688000,99.77,99.78,2,2
  1767225689000,99.78,99.79,9,3
  1767225690000,99.76,99.77,2,1
  1767225691000,99.75,99.76,7,4
  1767225692000,99.72,99.73,6,8
  1767225693000,99.71,99.72,2,3
  1767225694000,99.68,99.69,7,2

  """

// Steps of two seconds, a burst of 200 ms from 20 to 22 seconds, and then one a second with a gap.
pub const early_burst = """
  time_ms,bid_price_1,ask_price_1,bid_size_1,ask_size_1
  0,100.00,100.01,3,1
  2000,100.01,100.02,1,3
  4000,100.02,100.03,3,1
  6000,100.03,100.04,1,3
  8000,100.02,100.03,3,1
  10000,100.04,100.05,3,1
  12000,100.06,100.07,3,1
  14000,100.09,100.10,1,3
  16000,100.08,100.09,3,1
  18000,100.10,100.11,1,3
  20000,100.07,100.08,1,3
  20200,100.10,100.11,3,1
  20400,100.11,100.12,1,3
  20600,100.10,100.11,1,3
  20800,100.08,100.09,1,3
  21000,100.06,100.07,1,3
  21200,100.04,100.05,1,3
  21400,100.03,100.04,1,3
  21600,100.02,100.03,3,1
  21800,100.04,100.05,1,3
  22000,100.07,100.08,1,3
  24000,100.04,100.05,3,1
  25000,100.06,100.07,3,1
  26000,100.04,100.05,3,1
  27000,100.06,100.07,1,3
  28000,100.04,100.05,3,1
  29000,100.07,100.08,3,1
  30000,100.10,100.11,3,1
  31000,100.12,100.13,3,1
  32000,100.14,100.15,3,1
  33000,100.16,100.17,3,1
  34000,100.19,100.20,1,3
  35000,100.17,100.18,1,3
  36000,100.16,100.17,1,3
  37000,100.14,100.15,3,1
  38000,100.12,100.13,3,1
  39000,100.14,100.15,3,1
  40000,100.17,100.18,3,1
  41000,100.18,100.19,1,3
  42000,100.16,100.17,1,3
  43000,100.13,100.14,3,1
  44000,100.12,100.13,1,3
  45000,100.11,100.12,3,1
  46000,100.12,100.13,3,1
  47000,100.15,100.16,3,1
  48000,100.12,100.13,3,1
  49000,100.13,100.14,3,1
  50000,100.15,100.16,3,1
  51000,100.14,100.15,3,1
  52000,100.12,100.13,1,3
  58000,100.11,100.12,1,3
  59000,100.12,100.13,1,3
  60000,100.10,100.11,3,1
  61000,100.11,100.12,1,3
  62000,100.10,100.11,3,1
  63000,100.12,100.13,1,3
  64000,100.10,100.11,3,1
  65000,100.13,100.14,3,1
  66000,100.10,100.11,3,1
  67000,100.08,100.09,3,1
  68000,100.07,100.08,3,1
  69000,100.09,100.10,1,3
  70000,100.07,100.08,3,1
  71000,100.09,100.10,1,3
  72000,100.10,100.11,1,3
  73000,100.09,100.10,1,3
  74000,100.07,100.08,3,1
  75000,100.10,100.11,1,3
  76000,100.13,100.14,1,3
  77000,100.14,100.15,3,1
  78000,100.15,100.16,3,1
  79000,100.16,100.17,1,3
  80000,100.17,100.18,3,1
  81000,100.18,100.19,1,3
  82000,100.21,100.22,1,3
  83000,100.20,100.21,3,1
  84000,100.22,100.23,1,3
  85000,100.21,100.22,1,3
  86000,100.18,100.19,3,1
  87000,100.20,100.21,3,1
  88000,100.23,100.24,1,3
  89000,100.24,100.25,1,3
  90000,100.25,100.26,1,3

  """
