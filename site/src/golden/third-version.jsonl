{"job":{"stet_version":3,"plan":{"name":"Mill Creek Bridge (example)","unit":"millimeters","layout":{"supports":2,"girders":3},"target":1500,"limits":{"across":400,"along":600,"diagonal":700},"max_stroke":600,"max_gap":150,"tolerance":50,"clearance":0},"direction":"up","seats":[0,0,0,0,0,0],"heights":[350,350,550,0,0,0],"packing":{"stock":[[1000,6],[500,8],[200,12],[100,8]],"stacks":[{"plates":[200,100],"height":300},{"plates":[200,100],"height":300},{"plates":[500],"height":500},{"plates":[],"height":0},{"plates":[],"height":0},{"plates":[],"height":0}]},"disturbed":[],"step":{"move":{"jack":3,"from":0,"to":350}},"log":[{"at":"2027-03-01T09:00:01.000252Z","event":{"started":[{"thickness":1000,"count":6},{"thickness":500,"count":8},{"thickness":200,"count":12},{"thickness":100,"count":8}]}},{"at":"2027-03-01T09:00:01.000252Z","event":{"packed":[]}},{"at":"2027-03-01T09:00:01.000252Z","event":{"gauges_read":{"stroke":{"jack":0,"from":0,"to":350},"heights":[350,0,0,0,0,0],"breaches":[]}}},{"at":"2027-03-01T09:00:01.000252Z","event":{"packed":[{"jack":0,"before":{"plates":[],"height":0},"after":{"plates":[200,100],"height":300}}]}},{"at":"2027-03-01T09:00:01.000252Z","event":{"gauges_read":{"stroke":{"jack":1,"from":0,"to":350},"heights":[350,350,0,0,0,0],"breaches":[]}}},{"at":"2027-03-01T09:00:01.000252Z","event":{"packed":[{"jack":1,"before":{"plates":[],"height":0},"after":{"plates":[200,100],"height":300}}]}},{"at":"2027-03-01T09:00:01.000252Z","event":{"gauges_read":{"stroke":{"jack":2,"from":0,"to":550},"heights":[350,350,550,0,0,0],"breaches":[]}}},{"at":"2027-03-01T09:00:01.000252Z","event":{"packed":[{"jack":2,"before":{"plates":[],"height":0},"after":{"plates":[500],"height":500}}]}}]},"is_practice":false,"reopened_after":0}
{"job":{"stet_version":3,"plan":{"name":"Mill Creek Bridge (example)","unit":"millimeters","layout":{"supports":2,"girders":3},"target":1500,"limits":{"across":400,"along":600,"diagonal":700},"max_stroke":600,"max_gap":150,"tolerance":50,"clearance":200},"direction":"down","seats":[-100,-100,-100,100,100,100],"heights":[500,500,500,500,500,500],"packing":{"stock":[[1000,6],[500,8],[200,12],[100,8]],"stacks":[{"plates":[200,100],"height":300},{"plates":[500,200],"height":700},{"plates":[500,200],"height":700},{"plates":[500,200],"height":700},{"plates":[500,200],"height":700},{"plates":[500,200],"height":700}]},"disturbed":[],"step":{"move":{"jack":0,"from":500,"to":150}},"log":[{"at":"2027-03-01T09:00:01.000252Z","event":{"started":[{"thickness":1000,"count":6},{"thickness":500,"count":8},{"thickness":200,"count":12},{"thickness":100,"count":8}]}},{"at":"2027-03-01T09:00:01.000252Z","event":{"packed":[{"jack":0,"before":{"plates":[],"height":0},"after":{"plates":[200],"height":200}},{"jack":1,"before":{"plates":[],"height":0},"after":{"plates":[200],"height":200}},{"jack":2,"before":{"plates":[],"height":0},"after":{"plates":[200],"height":200}},{"jack":3,"before":{"plates":[],"height":0},"after":{"plates":[200],"height":200}},{"jack":4,"before":{"plates":[],"height":0},"after":{"plates":[200],"height":200}},{"jack":5,"before":{"plates":[],"height":0},"after":{"plates":[200],"height":200}}]}},{"at":"2027-03-01T09:00:01.000252Z","event":{"gauges_read":{"stroke":{"jack":0,"from":0,"to":350},"heights":[500,500,500,500,500,500],"breaches":[]}}},{"at":"2027-03-01T09:00:01.000252Z","event":{"packed":[{"jack":0,"before":{"plates":[200],"height":200},"after":{"plates":[500,200],"height":700}},{"jack":1,"before":{"plates":[200],"height":200},"after":{"plates":[500,200],"height":700}},{"jack":2,"before":{"plates":[200],"height":200},"after":{"plates":[500,200],"height":700}},{"jack":3,"before":{"plates":[200],"height":200},"after":{"plates":[500,200],"height":700}},{"jack":4,"before":{"plates":[200],"height":200},"after":{"plates":[500,200],"height":700}},{"jack":5,"before":{"plates":[200],"height":200},"after":{"plates":[500,200],"height":700}}]}},{"at":"2027-03-01T09:00:01.000252Z","event":{"turned":"down"}},{"at":"2027-03-01T09:00:01.000252Z","event":{"seats_set":[-100,-100,-100,100,100,100]}},{"at":"2027-03-01T09:00:01.000252Z","event":{"gauges_read":{"heights":[500,500,500,500,500,500],"breaches":[]}}},{"at":"2027-03-01T09:00:01.000252Z","event":{"packed":[{"jack":0,"before":{"plates":[500,200],"height":700},"after":{"plates":[200,100],"height":300}}]}}]},"is_practice":false,"reopened_after":0}
