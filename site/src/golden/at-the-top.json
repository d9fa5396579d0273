{"job":{"stet_version":2,"plan":{"name":"Mill Creek Bridge (example)","unit":"millimeters","layout":{"supports":2,"girders":3},"target":1500,"limits":{"across":400,"along":600,"diagonal":700},"max_stroke":600,"max_gap":150,"tolerance":50},"direction":"up","heights":[1500,1500,1500,1500,1500,1500],"packing":{"stock":[[1000,6],[500,8],[200,12],[100,8]],"stacks":[{"plates":[1000,500],"height":1500},{"plates":[1000,200,200],"height":1400},{"plates":[1000,500],"height":1500},{"plates":[1000,500],"height":1500},{"plates":[1000,200,200],"height":1400},{"plates":[1000,500],"height":1500}]},"disturbed":[],"step":"hold","log":[{"at":"2027-03-01T09:00:01.000252Z","event":{"started":[{"thickness":1000,"count":6},{"thickness":500,"count":8},{"thickness":200,"count":12},{"thickness":100,"count":8}]}},{"at":"2027-03-01T09:00:01.000252Z","event":{"packed":[]}},{"at":"2027-03-01T09:00:01.000252Z","event":{"gauges_read":{"stroke":{"jack":0,"from":0,"to":350},"heights":[350,0,0,0,0,0],"breaches":[]}}},{"at":"2027-03-01T09:00:01.000252Z","event":{"packed":[{"jack":0,"before":{"plates":[],"height":0},"after":{"plates":[200,100],"height":300}}]}},{"at":"2027-03-01T09:00:01.000252Z","event":{"gauges_read":{"stroke":{"jack":1,"from":0,"to":350},"heights":[350,350,0,0,0,0],"breaches":[]}}},{"at":"2027-03-01T09:00:01.000252Z","event":{"packed":[{"jack":1,"before":{"plates":[],"height":0},"after":{"plates":[200,100],"height":300}}]}},{"at":"2027-03-01T09:00:01.000252Z","event":{"gauges_read":{"stroke":{"jack":2,"from":0,"to":550},"heights":[350,350,550,0,0,0],"breaches":[]}}},{"at":"2027-03-01T09:00:01.000252Z","event":{"packed":[{"jack":2,"before":{"plates":[],"height":0},"after":{"plates":[500],"height":500}}]}},{"at":"2027-03-01T09:00:01.000252Z","event":{"gauges_read":{"stroke":{"jack":3,"from":0,"to":350},"heights":[350,350,550,350,0,0],"breaches":[]}}},{"at":"2027-03-01T09:00:01.000252Z","event":{"packed":[{"jack":3,"before":{"plates":[],"height":0},"after":{"plates":[200,100],"height":300}}]}},{"at":"2027-03-01T09:00:01.000252Z","event":{"gauges_read":{"stroke":{"jack":4,"from":0,"to":350},"heights":[350,350,550,350,350,0],"breaches":[]}}},{"at":"2027-03-01T09:00:01.000252Z","event":{"packed":[{"jack":4,"before":{"plates":[],"height":0},"after":{"plates":[200,100],"height":300}}]}},{"at":"2027-03-01T09:00:01.000252Z","event":{"gauges_read":{"stroke":{"jack":5,"from":0,"to":600},"heights":[350,350,550,350,350,600],"breaches":[]}}},{"at":"2027-03-01T09:00:01.000252Z","event":{"packed":[{"jack":5,"before":{"plates":[],"height":0},"after":{"plates":[500,100],"height":600}}]}},{"at":"2027-03-01T09:00:01.000252Z","event":{"gauges_read":{"stroke":{"jack":0,"from":350,"to":700},"heights":[700,350,550,350,350,600],"breaches":[]}}},{"at":"2027-03-01T09:00:01.000252Z","event":{"packed":[{"jack":0,"before":{"plates":[200,100],"height":300},"after":{"plates":[500,200],"height":700}}]}},{"at":"2027-03-01T09:00:01.000252Z","event":{"gauges_read":{"stroke":{"jack":1,"from":350,"to":900},"heights":[700,900,550,350,350,600],"breaches":[]}}},{"at":"2027-03-01T09:00:01.000252Z","event":{"packed":[{"jack":1,"before":{"plates":[200,100],"height":300},"after":{"plates":[500,200,200],"height":900}}]}},{"at":"2027-03-01T09:00:01.000252Z","event":{"gauges_read":{"stroke":{"jack":3,"from":350,"to":700},"heights":[700,900,550,700,350,600],"breaches":[]}}},{"at":"2027-03-01T09:00:01.000252Z","event":{"packed":[{"jack":3,"before":{"plates":[200,100],"height":300},"after":{"plates":[500,200],"height":700}}]}},{"at":"2027-03-01T09:00:01.000252Z","event":{"gauges_read":{"stroke":{"jack":4,"from":350,"to":950},"heights":[700,900,550,700,950,600],"breaches":[]}}},{"at":"2027-03-01T09:00:01.000252Z","event":{"packed":[{"jack":4,"before":{"plates":[200,100],"height":300},"after":{"plates":[500,200,200],"height":900}}]}},{"at":"2027-03-01T09:00:01.000252Z","event":{"gauges_read":{"stroke":{"jack":2,"from":550,"to":1050},"heights":[700,900,1050,700,950,600],"breaches":[]}}},{"at":"2027-03-01T09:00:01.000252Z","event":{"packed":[{"jack":2,"before":{"plates":[500],"height":500},"after":{"plates":[1000],"height":1000}}]}},{"at":"2027-03-01T09:00:01.000252Z","event":{"gauges_read":{"stroke":{"jack":5,"from":600,"to":1050},"heights":[700,900,1050,700,950,1050],"breaches":[]}}},{"at":"2027-03-01T09:00:01.000252Z","event":{"packed":[{"jack":5,"before":{"plates":[500,100],"height":600},"after":{"plates":[1000],"height":1000}}]}},{"at":"2027-03-01T09:00:01.000252Z","event":{"gauges_read":{"stroke":{"jack":0,"from":700,"to":1250},"heights":[1250,900,1050,700,950,1050],"breaches":[]}}},{"at":"2027-03-01T09:00:01.000252Z","event":{"packed":[{"jack":0,"before":{"plates":[500,200],"height":700},"after":{"plates":[1000,200],"height":1200}}]}},{"at":"2027-03-01T09:00:01.000252Z","event":{"gauges_read":{"stroke":{"jack":3,"from":700,"to":1300},"heights":[1250,900,1050,1300,950,1050],"breaches":[]}}},{"at":"2027-03-01T09:00:01.000252Z","event":{"packed":[{"jack":3,"before":{"plates":[500,200],"height":700},"after":{"plates":[1000,200,100],"height":1300}}]}},{"at":"2027-03-01T09:00:01.000252Z","event":{"gauges_read":{"stroke":{"jack":1,"from":900,"to":1400},"heights":[1250,1400,1050,1300,950,1050],"breaches":[]}}},{"at":"2027-03-01T09:00:01.000252Z","event":{"packed":[{"jack":1,"before":{"plates":[500,200,200],"height":900},"after":{"plates":[1000,200,200],"height":1400}}]}},{"at":"2027-03-01T09:00:01.000252Z","event":{"gauges_read":{"stroke":{"jack":4,"from":950,"to":1400},"heights":[1250,1400,1050,1300,1400,1050],"breaches":[]}}},{"at":"2027-03-01T09:00:01.000252Z","event":{"packed":[{"jack":4,"before":{"plates":[500,200,200],"height":900},"after":{"plates":[1000,200,200],"height":1400}}]}},{"at":"2027-03-01T09:00:01.000252Z","event":{"gauges_read":{"stroke":{"jack":2,"from":1050,"to":1500},"heights":[1250,1400,1500,1300,1400,1050],"breaches":[]}}},{"at":"2027-03-01T09:00:01.000252Z","event":{"packed":[{"jack":2,"before":{"plates":[1000],"height":1000},"after":{"plates":[1000,500],"height":1500}}]}},{"at":"2027-03-01T09:00:01.000252Z","event":{"gauges_read":{"stroke":{"jack":5,"from":1050,"to":1500},"heights":[1250,1400,1500,1300,1400,1500],"breaches":[]}}},{"at":"2027-03-01T09:00:01.000252Z","event":{"packed":[{"jack":5,"before":{"plates":[1000],"height":1000},"after":{"plates":[1000,500],"height":1500}}]}},{"at":"2027-03-01T09:00:01.000252Z","event":{"gauges_read":{"stroke":{"jack":0,"from":1250,"to":1500},"heights":[1500,1400,1500,1300,1400,1500],"breaches":[]}}},{"at":"2027-03-01T09:00:01.000252Z","event":{"packed":[{"jack":0,"before":{"plates":[1000,200],"height":1200},"after":{"plates":[1000,500],"height":1500}}]}},{"at":"2027-03-01T09:00:01.000252Z","event":{"gauges_read":{"stroke":{"jack":3,"from":1300,"to":1500},"heights":[1500,1400,1500,1500,1400,1500],"breaches":[]}}},{"at":"2027-03-01T09:00:01.000252Z","event":{"packed":[{"jack":3,"before":{"plates":[1000,200,100],"height":1300},"after":{"plates":[1000,500],"height":1500}}]}},{"at":"2027-03-01T09:00:01.000252Z","event":{"gauges_read":{"stroke":{"jack":1,"from":1400,"to":1500},"heights":[1500,1500,1500,1500,1400,1500],"breaches":[]}}},{"at":"2027-03-01T09:00:01.000252Z","event":{"packed":[]}},{"at":"2027-03-01T09:00:01.000252Z","event":{"gauges_read":{"stroke":{"jack":4,"from":1400,"to":1500},"heights":[1500,1500,1500,1500,1500,1500],"breaches":[]}}},{"at":"2027-03-01T09:00:01.000252Z","event":{"packed":[]}}]},"is_practice":false,"reopened_after":0}
