{"part":{"name":"Fan case sensor bracket","number":"FB-4471","revision":"C","serial":"0001","inspector":"R. Okafor","date":"2027-01-06"},"gauges":{"C-02":{"name":"CMM","serial":"C-02","unit":"millimeter","uncertainty":0.006000},"B-17":{"name":"Bore gauge","serial":"B-17","unit":"millimeter","uncertainty":0.004000},"K-31":{"name":"Caliper","serial":"K-31","unit":"millimeter","uncertainty":0.030000},"P-05":{"name":"Protractor","serial":"P-05","unit":"degree","uncertainty":0.100000},"R-08":{"name":"Profilometer","serial":"R-08","unit":"micrometer","uncertainty":0.080000}},"has_example_drawing":true,"requirements":[{"number":1,"title":"Overall length","location":"","demand":{"dimension":{"unit":"millimeter","tolerance":{"limits":{"between":{"low":119.800000,"high":120.200000}},"nominal":120.000000,"symbol":"plain"}}},"features":[{"size":"120.06","size_gauge":"K-31","offset_x":"","offset_y":"","position_gauge":"","method":"","followup":{"record_number":"","disposition":"undecided","remarks":""},"position_followup":{"record_number":"","disposition":"undecided","remarks":""}}],"spot":{"across":2400,"down":660}},{"number":2,"title":"Base thickness","location":"","demand":{"dimension":{"unit":"millimeter","tolerance":{"limits":{"between":{"low":5.900000,"high":6.100000}},"nominal":6.000000,"symbol":"plain"}}},"features":[{"size":"6.08","size_gauge":"K-31","offset_x":"","offset_y":"","position_gauge":"","method":"","followup":{"record_number":"","disposition":"undecided","remarks":""},"position_followup":{"record_number":"","disposition":"undecided","remarks":""}}],"spot":{"across":5580,"down":7360}},{"number":3,"title":"Bolt holes","location":"","demand":{"hole":{"unit":"millimeter","sizes":{"low":6.600000,"high":6.800000},"nominal":6.600000,"zone":{"diameter":0.200000,"modifier":"at_maximum_material"}}},"features":[{"size":"6.720","size_gauge":"B-17","offset_x":"0.075","offset_y":"-0.100","position_gauge":"C-02","method":"","followup":{"record_number":"","disposition":"undecided","remarks":""},"position_followup":{"record_number":"","disposition":"undecided","remarks":""}},{"size":"6.680","size_gauge":"B-17","offset_x":"-0.030","offset_y":"0.040","position_gauge":"C-02","method":"","followup":{"record_number":"","disposition":"undecided","remarks":""},"position_followup":{"record_number":"","disposition":"undecided","remarks":""}},{"size":"6.650","size_gauge":"B-17","offset_x":"-0.099","offset_y":"-0.073","position_gauge":"C-02","method":"","followup":{"record_number":"","disposition":"undecided","remarks":""},"position_followup":{"record_number":"","disposition":"undecided","remarks":""}},{"size":"6.830","size_gauge":"B-17","offset_x":"0.072","offset_y":"0.096","position_gauge":"C-02","method":"","followup":{"record_number":"","disposition":"undecided","remarks":""},"position_followup":{"record_number":"","disposition":"undecided","remarks":""}},{"size":"6.700","size_gauge":"B-17","offset_x":"0.036","offset_y":"0.015","position_gauge":"C-02","method":"","followup":{"record_number":"","disposition":"undecided","remarks":""},"position_followup":{"record_number":"","disposition":"undecided","remarks":""}},{"size":"","size_gauge":"B-17","offset_x":"","offset_y":"","position_gauge":"C-02","method":"","followup":{"record_number":"","disposition":"undecided","remarks":""},"position_followup":{"record_number":"","disposition":"undecided","remarks":""}}],"spot":{"across":7040,"down":1860}},{"number":4,"title":"Sensor bore","location":"","demand":{"hole":{"unit":"millimeter","sizes":{"low":22.000000,"high":22.050000},"nominal":22.000000,"zone":{"diameter":0.100000,"modifier":"regardless_of_size"}}},"features":[{"size":"22.024","size_gauge":"B-17","offset_x":"0.012","offset_y":"-0.016","position_gauge":"C-02","method":"","followup":{"record_number":"","disposition":"undecided","remarks":""},"position_followup":{"record_number":"","disposition":"undecided","remarks":""}}],"spot":{"across":5760,"down":5550}},{"number":5,"title":"Corner radii","location":"","demand":{"dimension":{"unit":"millimeter","tolerance":{"limits":{"between":{"low":9.500000,"high":10.500000}},"nominal":10.000000,"symbol":"radius"}}},"features":[{"size":"10.12","size_gauge":"C-02","offset_x":"","offset_y":"","position_gauge":"","method":"","followup":{"record_number":"","disposition":"undecided","remarks":""},"position_followup":{"record_number":"","disposition":"undecided","remarks":""}},{"size":"9.94","size_gauge":"C-02","offset_x":"","offset_y":"","position_gauge":"","method":"","followup":{"record_number":"","disposition":"undecided","remarks":""},"position_followup":{"record_number":"","disposition":"undecided","remarks":""}}],"spot":{"across":6730,"down":4860}},{"number":6,"title":"Flange angle","location":"","demand":{"dimension":{"unit":"degree","tolerance":{"limits":{"between":{"low":89.500000,"high":90.500000}},"nominal":90.000000,"symbol":"plain"}}},"features":[{"size":"90.2","size_gauge":"P-05","offset_x":"","offset_y":"","position_gauge":"","method":"","followup":{"record_number":"","disposition":"undecided","remarks":""},"position_followup":{"record_number":"","disposition":"undecided","remarks":""}}],"spot":{"across":7510,"down":6040}},{"number":7,"title":"Mounting face roughness","location":"","demand":{"dimension":{"unit":"micrometer","tolerance":{"limits":{"at_most":1.600000},"symbol":"plain"}}},"features":[{"size":"1.12","size_gauge":"R-08","offset_x":"","offset_y":"","position_gauge":"","method":"","followup":{"record_number":"","disposition":"undecided","remarks":""},"position_followup":{"record_number":"","disposition":"undecided","remarks":""}}],"spot":{"across":4470,"down":8770}},{"number":8,"title":"Remove all burrs and sharp edges","location":"","demand":"note","features":[{"size":"","size_gauge":"","offset_x":"","offset_y":"","position_gauge":"","answer":"conforms","method":"Visual, 10× loupe","followup":{"record_number":"","disposition":"undecided","remarks":""},"position_followup":{"record_number":"","disposition":"undecided","remarks":""}}],"spot":{"across":7400,"down":3890}}]}
