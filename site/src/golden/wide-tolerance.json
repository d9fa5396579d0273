{"job":{"plan":{"name":"Mill Creek Bridge (example)","unit":"millimeters","layout":{"supports":2,"girders":2},"target":1000,"limits":{"across":400,"along":600,"diagonal":700},"max_stroke":500,"max_gap":150,"tolerance":200},"direction":"up","heights":[200,0,0,0],"packing":{"stock":[[1000,6],[500,8],[200,12],[100,8]],"stacks":[{"plates":[],"height":0},{"plates":[],"height":0},{"plates":[],"height":0},{"plates":[],"height":0}]},"disturbed":[],"step":{"pack":{"packing":{"stock":[[1000,6],[500,8],[200,12],[100,8]],"stacks":[{"plates":[200],"height":200},{"plates":[],"height":0},{"plates":[],"height":0},{"plates":[],"height":0}]},"next":{"jack":1,"from":0,"to":400}}},"log":[{"at":"2027-03-01T09:00:02.000252Z","event":{"started":[{"thickness":1000,"count":6},{"thickness":500,"count":8},{"thickness":200,"count":12},{"thickness":100,"count":8}]}},{"at":"2027-03-01T09:00:02.000252Z","event":{"packed":[]}},{"at":"2027-03-01T09:00:02.000252Z","event":{"gauges_read":{"stroke":{"jack":0,"from":0,"to":200},"heights":[200,0,0,0],"breaches":[]}}}]},"is_practice":false}
