{"type":"FeatureCollection","features":[
{"type":"Feature","properties":{"name":"North","allow":"0.5m2"},"geometry":{"type":"Polygon","coordinates":[[[1000,1000],[1100,1020],[1100,1060],[1000,1060],[1000,1000]]]}},
{"type":"Feature","properties":{"name":"West"},"geometry":{"type":"Polygon","coordinates":[[[1000,950],[1050,950],[1050,1010.003],[1000,1000],[1000,950]]]}},
{"type":"Feature","properties":{"name":"East"},"geometry":{"type":"Polygon","coordinates":[[[1050,950],[1100,950],[1100,1020],[1050,1010.003],[1050,950]]]}},
{"type":"Feature","properties":{},"geometry":{"type":"Point","coordinates":[1025,1005]}}
]}
