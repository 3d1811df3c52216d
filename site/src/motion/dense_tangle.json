{"beads":[{"x":121718,"y":30861,"z":-63},{"x":105664,"y":34134,"z":-54},{"x":89281,"y":33979,"z":-32},{"x":75284,"y":25463,"z":-62},{"x":62526,"y":15184,"z":32},{"x":60432,"y":-1066,"z":56},{"x":65057,"y":-16784,"z":56},{"x":71779,"y":-31725,"z":-22},{"x":86100,"y":-39684,"z":16},{"x":102334,"y":-41893,"z":57},{"x":117659,"y":-36098,"z":59},{"x":127993,"y":-23385,"z":52},{"x":130602,"y":-7210,"z":55},{"x":125881,"y":8480,"z":55},{"x":111989,"y":17165,"z":55},{"x":95675,"y":18677,"z":-99},{"x":81749,"y":11985,"z":5351},{"x":78906,"y":-3620,"z":9461},{"x":85079,"y":-17019,"z":2334},{"x":90328,"y":-4397,"z":-6699},{"x":74968,"y":1251,"z":-7485},{"x":71691,"y":-1323,"z":-23353},{"x":66566,"y":-3072,"z":-38816},{"x":52731,"y":-9536,"z":-44610},{"x":40211,"y":-12777,"z":-38016},{"x":30710,"y":-12485,"z":-19709},{"x":19192,"y":19661,"z":-19693},{"x":27238,"y":22863,"z":-19736},{"x":42413,"y":15028,"z":-26010},{"x":54723,"y":6746,"z":-34094},{"x":41783,"y":-6214,"z":-31386},{"x":25844,"y":3252,"z":-40966},{"x":12674,"y":1733,"z":-42694},{"x":1950,"y":-8563,"z":-32913},{"x":7985,"y":-28718,"z":-25214},{"x":40360,"y":-20467,"z":-27774},{"x":-15722,"y":-65684,"z":-26052},{"x":32022,"y":-32030,"z":14240},{"x":5998,"y":-37685,"z":31249},{"x":-7960,"y":-36337,"z":669},{"x":-8288,"y":-16286,"z":4621},{"x":7491,"y":-16048,"z":23538},{"x":28356,"y":-11048,"z":29610},{"x":29599,"y":-9336,"z":13054},{"x":49034,"y":-35793,"z":12381},{"x":13647,"y":-31231,"z":-2392},{"x":8639,"y":-10859,"z":726},{"x":25582,"y":-21519,"z":-15363},{"x":37039,"y":-16611,"z":-21187},{"x":39513,"y":-18863,"z":-5032},{"x":36586,"y":6859,"z":-8085},{"x":29293,"y":12556,"z":7351},{"x":18667,"y":4902,"z":17827},{"x":8304,"y":-5145,"z":27446},{"x":9305,"y":-21662,"z":32691},{"x":21233,"y":-25817,"z":18919},{"x":22781,"y":-6534,"z":10330},{"x":24174,"y":-21209,"z":5457},{"x":34775,"y":-27319,"z":13351},{"x":42231,"y":-18163,"z":19764},{"x":54694,"y":-7229,"z":19835},{"x":44200,"y":2311,"z":10328},{"x":35563,"y":-5600,"z":-5284},{"x":46440,"y":-11360,"z":-5761},{"x":40931,"y":-4952,"z":-21117},{"x":54292,"y":-7104,"z":-26768},{"x":55084,"y":-23071,"z":-30204},{"x":50875,"y":-38154,"z":-35211},{"x":36717,"y":-32057,"z":-33793},{"x":40059,"y":-27098,"z":-18826},{"x":31926,"y":-21633,"z":-9019},{"x":3931,"y":-42587,"z":4004},{"x":8595,"y":-37218,"z":22387},{"x":6721,"y":-24948,"z":17563},{"x":10833,"y":-25477,"z":579},{"x":18550,"y":-25409,"z":-4185},{"x":24138,"y":-26696,"z":-3511},{"x":16216,"y":-29498,"z":10578},{"x":16204,"y":-42679,"z":11142},{"x":3113,"y":-50185,"z":1567},{"x":-6290,"y":-47233,"z":-14495},{"x":-7339,"y":-34310,"z":-26832},{"x":-1744,"y":-21698,"z":-35311},{"x":14424,"y":-11232,"z":-41009},{"x":25555,"y":2512,"z":-29203},{"x":22529,"y":-3114,"z":-23502},{"x":7871,"y":9288,"z":-9743},{"x":15422,"y":19595,"z":-33139},{"x":21398,"y":7069,"z":-24750},{"x":8996,"y":-13526,"z":-33457},{"x":22419,"y":-35690,"z":-22663},{"x":21837,"y":-10362,"z":-15649},{"x":47541,"y":7489,"z":-11060},{"x":55452,"y":-12519,"z":-21778},{"x":45647,"y":-34204,"z":-23288},{"x":26511,"y":-43161,"z":-22714},{"x":18098,"y":-34571,"z":-11491},{"x":7841,"y":-19978,"z":-10763},{"x":1782,"y":-20581,"z":9868},{"x":29278,"y":-10432,"z":6342},{"x":28395,"y":-18218,"z":11072},{"x":34833,"y":-42853,"z":-1069},{"x":37700,"y":-43301,"z":1645},{"x":50604,"y":-21265,"z":32436},{"x":64469,"y":-47029,"z":10473},{"x":49368,"y":-45066,"z":18974},{"x":28630,"y":-29159,"z":27534},{"x":32309,"y":-44811,"z":14075},{"x":-3493,"y":-41508,"z":-12401},{"x":28749,"y":-27989,"z":-42678},{"x":34260,"y":-4715,"z":-36093},{"x":18219,"y":-13986,"z":-20319},{"x":21734,"y":-23390,"z":-31479},{"x":7871,"y":-31622,"z":-39627},{"x":-2132,"y":-33952,"z":-19984},{"x":-17858,"y":-39515,"z":-3331},{"x":-12092,"y":-29288,"z":6439},{"x":11068,"y":-32933,"z":14881},{"x":24775,"y":-50276,"z":27519},{"x":57150,"y":-21274,"z":15259},{"x":17201,"y":-3300,"z":-12703},{"x":8461,"y":-3535,"z":-11569},{"x":16145,"y":-15591,"z":-2920},{"x":28552,"y":-52875,"z":22930},{"x":51444,"y":-44613,"z":26556},{"x":55569,"y":-22387,"z":3426},{"x":29081,"y":-18942,"z":4411},{"x":11482,"y":-25277,"z":-13253},{"x":26028,"y":-9784,"z":-37779},{"x":29998,"y":-52945,"z":-7632},{"x":9535,"y":-50921,"z":-2220},{"x":-4858,"y":-30309,"z":-2775},{"x":-4092,"y":-11392,"z":2968},{"x":17725,"y":4086,"z":-9296},{"x":13987,"y":-37086,"z":-21041},{"x":3276,"y":-14773,"z":-20543},{"x":72318,"y":8759,"z":-52038},{"x":539,"y":5529,"z":-26636},{"x":20737,"y":19609,"z":-19711},{"x":35569,"y":-8928,"z":13606},{"x":26891,"y":-36093,"z":5492},{"x":49213,"y":1331,"z":-60},{"x":36282,"y":4383,"z":-24640},{"x":14181,"y":-1980,"z":5650},{"x":31367,"y":-39066,"z":8317},{"x":61247,"y":-23099,"z":-26078},{"x":48135,"y":-10110,"z":7843},{"x":32229,"y":3318,"z":17245},{"x":18565,"y":-11451,"z":20519},{"x":46635,"y":-27595,"z":25261},{"x":31764,"y":-48890,"z":1321},{"x":13160,"y":-54433,"z":6984},{"x":-5613,"y":-44275,"z":19054},{"x":-12611,"y":-14104,"z":10695},{"x":5021,"y":-28121,"z":-9053},{"x":3503,"y":-24928,"z":-7976},{"x":5092,"y":-18066,"z":-2259},{"x":5151,"y":-19937,"z":-3470}],"is_fresh":false}
