{"id":"3c85128d-222c-49aa-9132-b09dc7ed099f","place":"/rodeos/RODEO/duels/1#entry 0 first DRIVER Toyota","path":"/rodeos/RODEO/duels/1","key":"0[]","presets":[],"changes":[[["time"],"{\"kind\":\"text\",\"isOptional\":false,\"names\":[],\"parts\":[],\"rowKey\":null,\"hasPassword\":false}",[0,"","",null,false,[]],[0,"59:59.99","59:59.99",null,false,[]]],[["touches"],"{\"kind\":\"text\",\"isOptional\":false,\"names\":[],\"parts\":[],\"rowKey\":null,\"hasPassword\":false}",[0,"0","0",null,false,[]],[0,"99","99",null,false,[]]],[["wiped"],"{\"kind\":\"list\",\"isOptional\":false,\"names\":[],\"parts\":[{\"kind\":\"record\",\"isOptional\":false,\"names\":[\"time\",\"touches\",\"started\"],\"parts\":[{\"kind\":\"text\",\"isOptional\":false,\"names\":[],\"parts\":[],\"rowKey\":null,\"hasPassword\":false},{\"kind\":\"text\",\"isOptional\":false,\"names\":[],\"parts\":[],\"rowKey\":null,\"hasPassword\":false},{\"kind\":\"moment\",\"isOptional\":true,\"names\":[],\"parts\":[],\"rowKey\":null,\"hasPassword\":false}],\"rowKey\":null,\"hasPassword\":false}],\"rowKey\":null,\"hasPassword\":false}",[0,"","",null,false,[]],[0,"","",null,false,[[0,"","",null,false,[[0,"","",null,false,[]],[0,"2","2",null,false,[]],[1,"2027-03-01T09:00:00.493182Z","2027-03-01T09:00:00.493182Z",null,false,[]]]]]]]],"fields":{"touches":[{"label":"Cones touched","text":"99"}],"time":[{"label":"Time","text":"59:59.99"}]},"changedAt":1803891630494}
