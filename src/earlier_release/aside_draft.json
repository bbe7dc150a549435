{"id":"25da4f78-4ce0-40fa-a3ac-b32e684f4d4e","place":"/deals/0668a13e0c0370f92987edd6ab27d7df/correct#correction","path":"/deals/0668a13e0c0370f92987edd6ab27d7df/correct","key":"0668a13e0c0370f92987edd6ab27d7df[]","presets":[],"changes":[[["set_aside"],"{\"kind\":\"list\",\"isOptional\":false,\"names\":[],\"parts\":[{\"kind\":\"record\",\"isOptional\":false,\"names\":[\"clause_id\",\"terms\"],\"parts\":[{\"kind\":\"text\",\"isOptional\":false,\"names\":[],\"parts\":[],\"rowKey\":null,\"hasPassword\":false},{\"kind\":\"text\",\"isOptional\":true,\"names\":[],\"parts\":[],\"rowKey\":null,\"hasPassword\":false}],\"rowKey\":{\"typeName\":\"./src/reports.AsideTerms\",\"positions\":[0]},\"hasPassword\":false}],\"rowKey\":null,\"hasPassword\":false}",[0,"","",null,false,[]],[0,"","",null,false,[[0,"","",null,false,[[0,"0668a13e0934b08b7f9dfe3cd87dacc3","0668a13e0934b08b7f9dfe3cd87dacc3",null,false,[]],[5,"Five times.","Five times.",null,false,[]]]]]]]],"fields":{},"changedAt":1803891600128}
