{"id":"b11f9b5a-bc19-47bf-999c-946b19b845aa","place":"/deals/0668a13e0c0370f92987edd6ab27d7df/correct#correction","path":"/deals/0668a13e0c0370f92987edd6ab27d7df/correct","key":"0668a13e0c0370f92987edd6ab27d7df[]","presets":[],"changes":[[["note"],"{\"kind\":\"text\",\"isOptional\":false,\"names\":[],\"parts\":[],\"rowKey\":null,\"hasPassword\":false}",[0,"","",null,false,[]],[0,"Half corrected.","Half corrected.",null,false,[]]],[["clauses","[\"./src/reports.ClauseReport\",\"0668a13e0934b08b7f9dfe3cd87dacc3\"]","offers"],"{\"kind\":\"list\",\"isOptional\":false,\"names\":[],\"parts\":[{\"kind\":\"record\",\"isOptional\":false,\"names\":[\"position_id\",\"version\"],\"parts\":[{\"kind\":\"text\",\"isOptional\":false,\"names\":[],\"parts\":[],\"rowKey\":null,\"hasPassword\":false},{\"kind\":\"number\",\"isOptional\":false,\"names\":[],\"parts\":[],\"rowKey\":null,\"hasPassword\":false}],\"rowKey\":null,\"hasPassword\":false}],\"rowKey\":null,\"hasPassword\":false}",[0,"","",null,false,[[0,"","",null,false,[[0,"0668a13e0953f04a74e6e8adca875f46","0668a13e0953f04a74e6e8adca875f46",null,false,[]],[0,"1","1",null,false,[]]]],[0,"","",null,false,[[0,"0668a13e096f486cdd92574521302dc3","0668a13e096f486cdd92574521302dc3",null,false,[]],[0,"1","1",null,false,[]]]]]],[0,"","",null,false,[[0,"","",null,false,[[0,"0668a13e0953f04a74e6e8adca875f46","0668a13e0953f04a74e6e8adca875f46",null,false,[]],[0,"1","1",null,false,[]]]],[0,"","",null,false,[[0,"0668a13e096f486cdd92574521302dc3","0668a13e096f486cdd92574521302dc3",null,false,[]],[0,"1","1",null,false,[]]]],[0,"","",null,false,[[0,"0668a13e099270db9db932b5c7a0a9f3","0668a13e099270db9db932b5c7a0a9f3",null,false,[]],[0,"1","1",null,false,[]]]]]],[2,[0],-1010350486]]],"fields":{"note":[{"label":"Note (optional)","text":"Half corrected."}]},"changedAt":1803891603389}
