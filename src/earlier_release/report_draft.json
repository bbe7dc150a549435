{"id":"5f0e409e-8a88-4745-9174-26732b869483","place":"/report#report","path":"/report","key":"1[[[\"ended_on\"],\"{\\\"kind\\\":\\\"parsed\\\",\\\"isOptional\\\":false,\\\"names\\\":[],\\\"parts\\\":[],\\\"rowKey\\\":null,\\\"hasPassword\\\":false}\",[0,\"\",\"\",null,false,[]],[0,\"2027-03-01\",\"2027-03-01\",null,false,[]]]]","presets":[[["ended_on"],"{\"kind\":\"parsed\",\"isOptional\":false,\"names\":[],\"parts\":[],\"rowKey\":null,\"hasPassword\":false}",[0,"","",null,false,[]],[0,"2027-03-01","2027-03-01",null,false,[]]]],"changes":[[["name"],"{\"kind\":\"text\",\"isOptional\":false,\"names\":[],\"parts\":[],\"rowKey\":null,\"hasPassword\":false}",[0,"","",null,false,[]],[0,"Acme","Acme",null,false,[]]],[["note"],"{\"kind\":\"text\",\"isOptional\":false,\"names\":[],\"parts\":[],\"rowKey\":null,\"hasPassword\":false}",[0,"","",null,false,[]],[0,"Half done.","Half done.",null,false,[]]],[["clauses"],"{\"kind\":\"list\",\"isOptional\":false,\"names\":[],\"parts\":[{\"kind\":\"record\",\"isOptional\":false,\"names\":[\"clause_id\",\"offers\",\"outcome\"],\"parts\":[{\"kind\":\"text\",\"isOptional\":false,\"names\":[],\"parts\":[],\"rowKey\":null,\"hasPassword\":false},{\"kind\":\"list\",\"isOptional\":false,\"names\":[],\"parts\":[{\"kind\":\"record\",\"isOptional\":false,\"names\":[\"position_id\",\"version\"],\"parts\":[{\"kind\":\"text\",\"isOptional\":false,\"names\":[],\"parts\":[],\"rowKey\":null,\"hasPassword\":false},{\"kind\":\"number\",\"isOptional\":false,\"names\":[],\"parts\":[],\"rowKey\":null,\"hasPassword\":false}],\"rowKey\":null,\"hasPassword\":false}],\"rowKey\":null,\"hasPassword\":false},{\"kind\":\"cases\",\"isOptional\":false,\"names\":[\"undecided\",\"accepted\",\"none_accepted\"],\"parts\":[{\"kind\":\"text\",\"isOptional\":false,\"names\":[],\"parts\":[],\"rowKey\":null,\"hasPassword\":false},{\"kind\":\"record\",\"isOptional\":false,\"names\":[\"position_id\",\"version\"],\"parts\":[{\"kind\":\"text\",\"isOptional\":false,\"names\":[],\"parts\":[],\"rowKey\":null,\"hasPassword\":false},{\"kind\":\"number\",\"isOptional\":false,\"names\":[],\"parts\":[],\"rowKey\":null,\"hasPassword\":false}],\"rowKey\":null,\"hasPassword\":false},{\"kind\":\"text\",\"isOptional\":false,\"names\":[],\"parts\":[],\"rowKey\":null,\"hasPassword\":false}],\"rowKey\":null,\"hasPassword\":false}],\"rowKey\":{\"typeName\":\"./src/reports.ClauseReport\",\"positions\":[0]},\"hasPassword\":false}],\"rowKey\":null,\"hasPassword\":false}",[0,"","",null,false,[]],[0,"","",null,false,[[0,"","",null,false,[[0,"0668a13e0934b08b7f9dfe3cd87dacc3","0668a13e0934b08b7f9dfe3cd87dacc3",null,false,[]],[0,"","",null,false,[[0,"","",null,false,[[0,"0668a13e0953f04a74e6e8adca875f46","0668a13e0953f04a74e6e8adca875f46",null,false,[]],[0,"1","1",null,false,[]]]],[0,"","",null,false,[[0,"0668a13e096f486cdd92574521302dc3","0668a13e096f486cdd92574521302dc3",null,false,[]],[0,"1","1",null,false,[]]]]]],[0,"none_accepted","none_accepted",["undecided","accepted","none_accepted"],false,[[6,"","",null,false,[]],[6,"","",null,false,[[0,"","",null,false,[]],[0,"","",null,false,[]]]],[2,"","",null,false,[]]]]]],[0,"","",null,false,[[0,"0668a13e09adc868431b8d5e3f36ea62","0668a13e09adc868431b8d5e3f36ea62",null,false,[]],[0,"","",null,false,[[0,"","",null,false,[[0,"0668a13e09c920f4203f82a96966ee88","0668a13e09c920f4203f82a96966ee88",null,false,[]],[0,"1","1",null,false,[]]]]]],[0,"accepted","accepted",["undecided","accepted","none_accepted"],false,[[6,"","",null,false,[]],[2,"","",null,false,[[0,"0668a13e09c920f4203f82a96966ee88","0668a13e09c920f4203f82a96966ee88",null,false,[]],[0,"1","1",null,false,[]]]],[6,"","",null,false,[]]]]]]]]]],"fields":{"name":[{"label":"Deal name","text":"Acme"}],"note":[{"label":"Note (optional)","text":"Half done."}]},"changedAt":1803891600333}
