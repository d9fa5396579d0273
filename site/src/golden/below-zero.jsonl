{"job":{"plan":{"name":"Mill Creek Bridge (example)","unit":"millimeters","layout":{"supports":2,"girders":2},"target":1000,"limits":{"across":400,"along":600,"diagonal":700},"max_stroke":500,"max_gap":150,"tolerance":50},"direction":"up","heights":[-100,200,0,0],"packing":{"stock":[[1000,6],[500,8],[200,12],[100,8]],"stacks":[{"plates":[],"height":0},{"plates":[],"height":0},{"plates":[],"height":0},{"plates":[],"height":0}]},"disturbed":[],"step":{"pack":{"packing":{"stock":[[1000,6],[500,8],[200,12],[100,8]],"stacks":[{"plates":[],"height":0},{"plates":[200],"height":200},{"plates":[],"height":0},{"plates":[],"height":0}]},"next":{"jack":0,"from":-100,"to":400}}},"log":[{"at":"2027-03-01T09:00:02.000252Z","event":{"started":[{"thickness":1000,"count":6},{"thickness":500,"count":8},{"thickness":200,"count":12},{"thickness":100,"count":8}]}},{"at":"2027-03-01T09:00:02.000252Z","event":{"packed":[]}},{"at":"2027-03-01T09:00:02.000252Z","event":{"gauges_read":{"stroke":{"jack":0,"from":0,"to":350},"heights":[-100,200,0,0],"breaches":[]}}}]},"is_practice":false}
{"job":{"plan":{"name":"Mill Creek Bridge (example)","unit":"millimeters","layout":{"supports":2,"girders":2},"target":1000,"limits":{"across":400,"along":600,"diagonal":700},"max_stroke":500,"max_gap":150,"tolerance":50},"direction":"up","heights":[-100,200,0,0],"packing":{"stock":[[1000,6],[500,8],[200,12],[100,8]],"stacks":[{"plates":[],"height":0},{"plates":[200],"height":200},{"plates":[],"height":0},{"plates":[],"height":0}]},"disturbed":[],"step":{"move":{"jack":0,"from":-100,"to":400}},"log":[{"at":"2027-03-01T09:00:02.000252Z","event":{"started":[{"thickness":1000,"count":6},{"thickness":500,"count":8},{"thickness":200,"count":12},{"thickness":100,"count":8}]}},{"at":"2027-03-01T09:00:02.000252Z","event":{"packed":[]}},{"at":"2027-03-01T09:00:02.000252Z","event":{"gauges_read":{"stroke":{"jack":0,"from":0,"to":350},"heights":[-100,200,0,0],"breaches":[]}}},{"at":"2027-03-01T09:00:02.000252Z","event":{"packed":[{"jack":1,"before":{"plates":[],"height":0},"after":{"plates":[200],"height":200}}]}}]},"is_practice":false}
{"job":{"plan":{"name":"Mill Creek Bridge (example)","unit":"millimeters","layout":{"supports":2,"girders":2},"target":1000,"limits":{"across":400,"along":600,"diagonal":700},"max_stroke":500,"max_gap":150,"tolerance":50},"direction":"up","heights":[-100,200,0,0],"packing":{"stock":[[1000,1],[500,0],[200,0],[100,0]],"stacks":[{"plates":[],"height":0},{"plates":[],"height":0},{"plates":[],"height":0},{"plates":[],"height":0}]},"disturbed":[],"step":{"find_plates":{"jack":1,"height":200,"reach":0}},"log":[{"at":"2027-03-01T09:00:02.000252Z","event":{"started":[{"thickness":1000,"count":6},{"thickness":500,"count":8},{"thickness":200,"count":12},{"thickness":100,"count":8}]}},{"at":"2027-03-01T09:00:02.000252Z","event":{"packed":[]}},{"at":"2027-03-01T09:00:02.000252Z","event":{"gauges_read":{"stroke":{"jack":0,"from":0,"to":350},"heights":[-100,200,0,0],"breaches":[]}}},{"at":"2027-03-01T09:00:02.000252Z","event":{"recounted":[{"thickness":1000,"count":1},{"thickness":500,"count":0},{"thickness":200,"count":0},{"thickness":100,"count":0}]}},{"at":"2027-03-01T09:00:02.000252Z","event":{"packed":[]}}]},"is_practice":false}
{"job":{"plan":{"name":"Mill Creek Bridge (example)","unit":"millimeters","layout":{"supports":2,"girders":2},"target":1000,"limits":{"across":400,"along":600,"diagonal":700},"max_stroke":500,"max_gap":150,"tolerance":50},"direction":"down","heights":[-100,200,0,0],"packing":{"stock":[[1000,6],[500,8],[200,12],[100,8]],"stacks":[{"plates":[],"height":0},{"plates":[],"height":0},{"plates":[],"height":0},{"plates":[],"height":0}]},"disturbed":[1],"step":"read_gauges","log":[{"at":"2027-03-01T09:00:02.000252Z","event":{"started":[{"thickness":1000,"count":6},{"thickness":500,"count":8},{"thickness":200,"count":12},{"thickness":100,"count":8}]}},{"at":"2027-03-01T09:00:02.000252Z","event":{"packed":[]}},{"at":"2027-03-01T09:00:02.000252Z","event":{"gauges_read":{"stroke":{"jack":0,"from":0,"to":350},"heights":[-100,200,0,0],"breaches":[]}}},{"at":"2027-03-01T09:00:02.000252Z","event":{"turned":"down"}}]},"is_practice":false}
{"job":{"plan":{"name":"Mill Creek Bridge (example)","unit":"millimeters","layout":{"supports":2,"girders":2},"target":1000,"limits":{"across":400,"along":600,"diagonal":700},"max_stroke":500,"max_gap":150,"tolerance":50},"direction":"down","heights":[-100,0,0,0],"packing":{"stock":[[1000,6],[500,8],[200,12],[100,8]],"stacks":[{"plates":[],"height":0},{"plates":[],"height":0},{"plates":[],"height":0},{"plates":[],"height":0}]},"disturbed":[],"step":"done","log":[{"at":"2027-03-01T09:00:02.000252Z","event":{"started":[{"thickness":1000,"count":6},{"thickness":500,"count":8},{"thickness":200,"count":12},{"thickness":100,"count":8}]}},{"at":"2027-03-01T09:00:02.000252Z","event":{"packed":[]}},{"at":"2027-03-01T09:00:02.000252Z","event":{"gauges_read":{"stroke":{"jack":0,"from":0,"to":350},"heights":[-100,200,0,0],"breaches":[]}}},{"at":"2027-03-01T09:00:02.000252Z","event":{"turned":"down"}},{"at":"2027-03-01T09:00:02.000252Z","event":{"gauges_read":{"heights":[-100,0,0,0],"breaches":[]}}},{"at":"2027-03-01T09:00:02.000252Z","event":{"packed":[]}}]},"is_practice":false}
{"job":{"plan":{"name":"Mill Creek Bridge (example)","unit":"millimeters","layout":{"supports":2,"girders":2},"target":1000,"limits":{"across":400,"along":600,"diagonal":700},"max_stroke":500,"max_gap":150,"tolerance":50},"direction":"up","heights":[-100,200,0,0],"packing":{"stock":[[1000,6],[500,8],[200,12],[100,8]],"stacks":[{"plates":[],"height":0},{"plates":[],"height":0},{"plates":[],"height":0},{"plates":[],"height":0}]},"disturbed":[],"step":"halted","log":[{"at":"2027-03-01T09:00:02.000252Z","event":{"started":[{"thickness":1000,"count":6},{"thickness":500,"count":8},{"thickness":200,"count":12},{"thickness":100,"count":8}]}},{"at":"2027-03-01T09:00:02.000252Z","event":{"packed":[]}},{"at":"2027-03-01T09:00:02.000252Z","event":{"gauges_read":{"stroke":{"jack":0,"from":0,"to":350},"heights":[900,0,0,0],"breaches":[{"too_far_apart":{"high":0,"low":1,"difference":900}},{"too_far_apart":{"high":0,"low":2,"difference":900}},{"too_far_apart":{"high":0,"low":3,"difference":900}}]}}},{"at":"2027-03-01T09:00:02.000252Z","event":{"gauges_read":{"heights":[-100,200,0,0],"breaches":[]}}}]},"is_practice":false}
