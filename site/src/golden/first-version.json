{"job":{"plan":{"name":"Mill Creek Bridge (example)","unit":"millimeters","layout":{"supports":2,"girders":2},"target":1000,"limits":{"across":400,"along":600,"diagonal":700},"max_stroke":500,"max_gap":150,"tolerance":50},"direction":"up","heights":[250,560,150,150],"packing":{"stock":[[1000,0],[500,2],[200,2],[100,0]],"stacks":[{"plates":[],"height":0},{"plates":[200,200],"height":400},{"plates":[],"height":0},{"plates":[],"height":0}]},"step":{"pack":{"packing":{"stock":[[1000,0],[500,2],[200,2],[100,0]],"stacks":[{"plates":[],"height":0},{"plates":[500],"height":500},{"plates":[],"height":0},{"plates":[],"height":0}]},"next":{"jack":2,"from":150,"to":500}}},"log":[{"at":"2027-03-01T09:00:02.000252Z","event":{"started":[{"thickness":1000,"count":6},{"thickness":500,"count":8},{"thickness":200,"count":12},{"thickness":100,"count":8}]}},{"at":"2027-03-01T09:00:02.000252Z","event":{"packed":[]}},{"at":"2027-03-01T09:00:02.000252Z","event":{"gauges_read":{"stroke":{"jack":0,"from":0,"to":350},"heights":[900,0,0,0],"breaches":[{"too_far_apart":{"high":0,"low":1,"difference":900}},{"too_far_apart":{"high":0,"low":2,"difference":900}},{"too_far_apart":{"high":0,"low":3,"difference":900}}]}}},{"at":"2027-03-01T09:00:02.000252Z","event":{"gauges_read":{"heights":[100,400,100,100],"breaches":[]}}},{"at":"2027-03-01T09:00:02.000252Z","event":{"released":{"by":"R. Okafor","reason":""}}},{"at":"2027-03-01T09:00:02.000252Z","event":{"recounted":[{"thickness":1000,"count":0},{"thickness":500,"count":2},{"thickness":200,"count":2},{"thickness":100,"count":0}]}},{"at":"2027-03-01T09:00:02.000252Z","event":{"packed":[{"jack":1,"before":{"plates":[],"height":0},"after":{"plates":[200,200],"height":400}}]}},{"at":"2027-03-01T09:00:02.000252Z","event":{"gauges_read":{"stroke":{"jack":0,"from":100,"to":600},"heights":[250,560,150,150],"breaches":[]}}}]},"is_practice":false}
