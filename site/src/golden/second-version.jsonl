{"job":{"stet_version":2,"plan":{"name":"Mill Creek Bridge (example)","unit":"millimeters","layout":{"supports":2,"girders":2},"target":1000,"limits":{"across":400,"along":600,"diagonal":700},"max_stroke":500,"max_gap":150,"tolerance":50},"direction":"up","heights":[1000,1000,1000,1000],"packing":{"stock":[[1000,6],[500,8],[200,12],[100,8]],"stacks":[{"plates":[],"height":0},{"plates":[],"height":0},{"plates":[],"height":0},{"plates":[],"height":0}]},"disturbed":[],"step":{"pack":{"packing":{"stock":[[1000,6],[500,8],[200,12],[100,8]],"stacks":[{"plates":[1000],"height":1000},{"plates":[1000],"height":1000},{"plates":[1000],"height":1000},{"plates":[1000],"height":1000}]}}},"log":[{"at":"2027-03-01T09:00:02.000252Z","event":{"started":[{"thickness":1000,"count":6},{"thickness":500,"count":8},{"thickness":200,"count":12},{"thickness":100,"count":8}]}},{"at":"2027-03-01T09:00:02.000252Z","event":{"packed":[]}},{"at":"2027-03-01T09:00:02.000252Z","event":{"gauges_read":{"stroke":{"jack":0,"from":0,"to":350},"heights":[1000,1000,1000,1000],"breaches":[]}}}]},"is_practice":false,"reopened_after":0}
{"job":{"stet_version":2,"plan":{"name":"Mill Creek Bridge (example)","unit":"millimeters","layout":{"supports":2,"girders":2},"target":1000,"limits":{"across":400,"along":600,"diagonal":700},"max_stroke":500,"max_gap":150,"tolerance":50},"direction":"up","heights":[1000,1000,1000,1900],"packing":{"stock":[[1000,6],[500,8],[200,12],[100,8]],"stacks":[{"plates":[1000],"height":1000},{"plates":[1000],"height":1000},{"plates":[1000],"height":1000},{"plates":[1000],"height":1000}]},"disturbed":[],"step":"halted","log":[{"at":"2027-03-01T09:00:02.000252Z","event":{"started":[{"thickness":1000,"count":6},{"thickness":500,"count":8},{"thickness":200,"count":12},{"thickness":100,"count":8}]}},{"at":"2027-03-01T09:00:02.000252Z","event":{"packed":[]}},{"at":"2027-03-01T09:00:02.000252Z","event":{"gauges_read":{"stroke":{"jack":0,"from":0,"to":350},"heights":[1000,1000,1000,1000],"breaches":[]}}},{"at":"2027-03-01T09:00:02.000252Z","event":{"packed":[{"jack":0,"before":{"plates":[],"height":0},"after":{"plates":[1000],"height":1000}},{"jack":1,"before":{"plates":[],"height":0},"after":{"plates":[1000],"height":1000}},{"jack":2,"before":{"plates":[],"height":0},"after":{"plates":[1000],"height":1000}},{"jack":3,"before":{"plates":[],"height":0},"after":{"plates":[1000],"height":1000}}]}},{"at":"2027-03-01T09:00:02.000252Z","event":{"gauges_read":{"heights":[1000,1000,1000,1900],"breaches":[{"too_far_apart":{"high":3,"low":0,"difference":900}},{"too_far_apart":{"high":3,"low":1,"difference":900}},{"too_far_apart":{"high":3,"low":2,"difference":900}}]}}}]},"is_practice":false,"reopened_after":0}
{"job":{"stet_version":2,"plan":{"name":"Mill Creek Bridge (example)","unit":"millimeters","layout":{"supports":2,"girders":2},"target":1000,"limits":{"across":400,"along":600,"diagonal":700},"max_stroke":500,"max_gap":150,"tolerance":50},"direction":"down","heights":[1000,1000,1000,1000],"packing":{"stock":[[1000,6],[500,8],[200,12],[100,8]],"stacks":[{"plates":[1000],"height":1000},{"plates":[1000],"height":1000},{"plates":[1000],"height":1000},{"plates":[1000],"height":1000}]},"disturbed":[],"step":"read_gauges","log":[{"at":"2027-03-01T09:00:02.000252Z","event":{"started":[{"thickness":1000,"count":6},{"thickness":500,"count":8},{"thickness":200,"count":12},{"thickness":100,"count":8}]}},{"at":"2027-03-01T09:00:02.000252Z","event":{"packed":[]}},{"at":"2027-03-01T09:00:02.000252Z","event":{"gauges_read":{"stroke":{"jack":0,"from":0,"to":350},"heights":[1000,1000,1000,1000],"breaches":[]}}},{"at":"2027-03-01T09:00:02.000252Z","event":{"packed":[{"jack":0,"before":{"plates":[],"height":0},"after":{"plates":[1000],"height":1000}},{"jack":1,"before":{"plates":[],"height":0},"after":{"plates":[1000],"height":1000}},{"jack":2,"before":{"plates":[],"height":0},"after":{"plates":[1000],"height":1000}},{"jack":3,"before":{"plates":[],"height":0},"after":{"plates":[1000],"height":1000}}]}},{"at":"2027-03-01T09:00:02.000252Z","event":{"gauges_read":{"heights":[1000,1000,1000,1900],"breaches":[{"too_far_apart":{"high":3,"low":0,"difference":900}},{"too_far_apart":{"high":3,"low":1,"difference":900}},{"too_far_apart":{"high":3,"low":2,"difference":900}}]}}},{"at":"2027-03-01T09:00:02.000252Z","event":{"gauges_read":{"heights":[1000,1000,1000,1000],"breaches":[]}}},{"at":"2027-03-01T09:00:02.000252Z","event":{"released":{"by":"R. Okafor","reason":""}}},{"at":"2027-03-01T09:00:02.000252Z","event":{"turned":"down"}}]},"is_practice":false,"reopened_after":0}
{"job":{"stet_version":2,"plan":{"name":"Mill Creek Bridge (example)","unit":"millimeters","layout":{"supports":2,"girders":2},"target":1000,"limits":{"across":400,"along":600,"diagonal":700},"max_stroke":500,"max_gap":150,"tolerance":50},"direction":"down","heights":[1000,1000,1000,1000],"packing":{"stock":[[1000,6],[500,8],[200,12],[100,8]],"stacks":[{"plates":[1000],"height":1000},{"plates":[1000],"height":1000},{"plates":[1000],"height":1000},{"plates":[1000],"height":1000}]},"disturbed":[],"step":{"pack":{"packing":{"stock":[[1000,6],[500,8],[200,12],[100,8]],"stacks":[{"plates":[500,100],"height":600},{"plates":[1000],"height":1000},{"plates":[1000],"height":1000},{"plates":[1000],"height":1000}]},"next":{"jack":0,"from":1000,"to":650}}},"log":[{"at":"2027-03-01T09:00:02.000252Z","event":{"started":[{"thickness":1000,"count":6},{"thickness":500,"count":8},{"thickness":200,"count":12},{"thickness":100,"count":8}]}},{"at":"2027-03-01T09:00:02.000252Z","event":{"packed":[]}},{"at":"2027-03-01T09:00:02.000252Z","event":{"gauges_read":{"stroke":{"jack":0,"from":0,"to":350},"heights":[1000,1000,1000,1000],"breaches":[]}}},{"at":"2027-03-01T09:00:02.000252Z","event":{"packed":[{"jack":0,"before":{"plates":[],"height":0},"after":{"plates":[1000],"height":1000}},{"jack":1,"before":{"plates":[],"height":0},"after":{"plates":[1000],"height":1000}},{"jack":2,"before":{"plates":[],"height":0},"after":{"plates":[1000],"height":1000}},{"jack":3,"before":{"plates":[],"height":0},"after":{"plates":[1000],"height":1000}}]}},{"at":"2027-03-01T09:00:02.000252Z","event":{"gauges_read":{"heights":[1000,1000,1000,1900],"breaches":[{"too_far_apart":{"high":3,"low":0,"difference":900}},{"too_far_apart":{"high":3,"low":1,"difference":900}},{"too_far_apart":{"high":3,"low":2,"difference":900}}]}}},{"at":"2027-03-01T09:00:02.000252Z","event":{"gauges_read":{"heights":[1000,1000,1000,1000],"breaches":[]}}},{"at":"2027-03-01T09:00:02.000252Z","event":{"released":{"by":"R. Okafor","reason":""}}},{"at":"2027-03-01T09:00:02.000252Z","event":{"turned":"down"}},{"at":"2027-03-01T09:00:02.000252Z","event":{"gauges_read":{"heights":[1000,1000,1000,1000],"breaches":[]}}}]},"is_practice":false,"reopened_after":0}
{"job":{"stet_version":2,"plan":{"name":"Mill Creek Bridge (example)","unit":"millimeters","layout":{"supports":2,"girders":2},"target":1000,"limits":{"across":400,"along":600,"diagonal":700},"max_stroke":500,"max_gap":150,"tolerance":50},"direction":"down","heights":[1000,1000,1000,1000],"packing":{"stock":[[1000,6],[500,8],[200,12],[100,8]],"stacks":[{"plates":[500,100],"height":600},{"plates":[1000],"height":1000},{"plates":[1000],"height":1000},{"plates":[1000],"height":1000}]},"disturbed":[],"step":{"move":{"jack":0,"from":1000,"to":650}},"log":[{"at":"2027-03-01T09:00:02.000252Z","event":{"started":[{"thickness":1000,"count":6},{"thickness":500,"count":8},{"thickness":200,"count":12},{"thickness":100,"count":8}]}},{"at":"2027-03-01T09:00:02.000252Z","event":{"packed":[]}},{"at":"2027-03-01T09:00:02.000252Z","event":{"gauges_read":{"stroke":{"jack":0,"from":0,"to":350},"heights":[1000,1000,1000,1000],"breaches":[]}}},{"at":"2027-03-01T09:00:02.000252Z","event":{"packed":[{"jack":0,"before":{"plates":[],"height":0},"after":{"plates":[1000],"height":1000}},{"jack":1,"before":{"plates":[],"height":0},"after":{"plates":[1000],"height":1000}},{"jack":2,"before":{"plates":[],"height":0},"after":{"plates":[1000],"height":1000}},{"jack":3,"before":{"plates":[],"height":0},"after":{"plates":[1000],"height":1000}}]}},{"at":"2027-03-01T09:00:02.000252Z","event":{"gauges_read":{"heights":[1000,1000,1000,1900],"breaches":[{"too_far_apart":{"high":3,"low":0,"difference":900}},{"too_far_apart":{"high":3,"low":1,"difference":900}},{"too_far_apart":{"high":3,"low":2,"difference":900}}]}}},{"at":"2027-03-01T09:00:02.000252Z","event":{"gauges_read":{"heights":[1000,1000,1000,1000],"breaches":[]}}},{"at":"2027-03-01T09:00:02.000252Z","event":{"released":{"by":"R. Okafor","reason":""}}},{"at":"2027-03-01T09:00:02.000252Z","event":{"turned":"down"}},{"at":"2027-03-01T09:00:02.000252Z","event":{"gauges_read":{"heights":[1000,1000,1000,1000],"breaches":[]}}},{"at":"2027-03-01T09:00:02.000252Z","event":{"packed":[{"jack":0,"before":{"plates":[1000],"height":1000},"after":{"plates":[500,100],"height":600}}]}}]},"is_practice":false,"reopened_after":0}
{"job":{"stet_version":2,"plan":{"name":"Mill Creek Bridge (example)","unit":"millimeters","layout":{"supports":2,"girders":2},"target":1500,"limits":{"across":400,"along":600,"diagonal":700},"max_stroke":600,"max_gap":150,"tolerance":50},"direction":"down","heights":[50,0,0,0],"packing":{"stock":[[1000,6],[500,8],[200,12],[100,8]],"stacks":[{"plates":[],"height":0},{"plates":[],"height":0},{"plates":[],"height":0},{"plates":[],"height":0}]},"disturbed":[],"step":"done","log":[{"at":"2027-03-01T09:00:03.000252Z","event":{"started":[{"thickness":1000,"count":6},{"thickness":500,"count":8},{"thickness":200,"count":12},{"thickness":100,"count":8}]}},{"at":"2027-03-01T09:00:03.000252Z","event":{"packed":[]}},{"at":"2027-03-01T09:00:03.000252Z","event":{"gauges_read":{"stroke":{"jack":0,"from":0,"to":350},"heights":[100,0,0,0],"breaches":[]}}},{"at":"2027-03-01T09:00:03.000252Z","event":{"turned":"down"}},{"at":"2027-03-01T09:00:03.000252Z","event":{"gauges_read":{"heights":[50,0,0,0],"breaches":[]}}},{"at":"2027-03-01T09:00:03.000252Z","event":{"packed":[]}}]},"is_practice":false,"reopened_after":0}
