// One good way to ring each sitter. tools/fitter generated these, and they were chosen by eye from
// its runs. A change to a kind of object or to a profile means running it again.
import ./grid { Coordinate }
import ./objects/design { Design, Kind }
import ./objects/recipe { Recipe }
import ./piece { Degrees, Pose }
import ./sitters { Sitter }
import ./tabletop { Entry }

fn put(kind: Kind, recipe: Recipe, x: Coordinate, y: Coordinate, angle: Degrees) -> Entry {
  Entry { design: Design { kind, recipe }, pose: Pose { x, y, angle } }
}

pub fn answer_entries(sitter: Sitter) -> List<Entry> {
  match sitter {
    :ada => [
      put(:vase, "pxzazaazfwajcivxeygagylq", 96, 184, 346),
      put(:teapot, "hwaaoakzaazkzxlmbqjafnma", 60, 122, 105),
      put(:shoe, "xfkaezzzgxhakldaaavazoxe", 126, 72, 143),
      put(:pipe, "swavaazcirzihabzlenxcdzp", 188, 69, 50),
      put(:goblet, "kjkvairpnrxtahkhkzskrygh", 217, 153, 1),
      put(:scissors, "nfqksrzajxpmiwjfhuupxzje", 156, 248, 259),
    ]
    :senator => [
      put(:bottle, "jpqypxozmyvdqbrjqdaepzgg", 216, 169, 8),
      put(:banana, "udqxzhkfnuzgtyezrtwrssth", 191, 76, 218),
      put(:candlestick, "hnaaazwzzbzbsytatzzwodkz", 101, 103, 208),
      put(:teapot, "xkchzaeazfzzzfajznwmhmlf", 88, 183, 46),
      put(:pipe, "ecazzlxcjtzeavqwrsvhkdzy", 160, 234, 2),
    ]
    :pip => [
      put(:banana, "zezvakzpsagbuvhprlrzxxaz", 89, 141, 81),
      put(:spoon, "qfveyzmzarpxrejoedsdkdqj", 129, 66, 75),
      put(:teapot, "pqzfzzzmzzjaydehadydalpe", 202, 62, 257),
      put(:key, "cszmjhryzazcysnzahmtnguq", 210, 151, 1),
      put(:vase, "avazzzagzczxlakhuzvbxpob", 172, 225, 234),
      put(:boot, "rlaavzdkeechwvseacslaixr", 110, 211, 20),
    ]
    :josephine => [
      put(:pipe, "ngwfzzaoscehnzlwddjpeyxz", 239, 116, 131),
      put(:banana, "lmzsvjukaqbwfigazsawrkzj", 192, 58, 206),
      put(:bottle, "sjazzdatjakaztwzzepdyglk", 115, 51, 208),
      put(:goblet, "xazzrlatnflzkcqazzgexivz", 85, 155, 354),
      put(:key, "lnzacwarwazssczzzoohssav", 135, 247, 161),
      put(:vase, "cbyzavvazaazaaeumcqylabd", 198, 211, 220),
    ]
    :captain => [
      put(:pipe, "fetuzzmqlnqdayoizzuzqofb", 93, 173, 293),
      put(:scissors, "bbyznzazqhocoznmbzefwtvi", 67, 84, 281),
      put(:bottle, "eczpfzaefdyzbktgfutjhdez", 147, 48, 89),
      put(:teapot, "gudzpkaeozxzzlzzizskxfzn", 216, 66, 284),
      put(:key, "crzdnipszcxazozzzemvputz", 212, 155, 3),
      put(:candlestick, "ewzzoiealacamzwzteayhlar", 196, 223, 64),
      put(:cup, "zthgrtezgqakazlpapvqqzrz", 109, 246, 24),
    ]
    :queen => [
      put(:teapot, "sycfzzhijgneohajibqqcezt", 205, 182, 104),
      put(:scissors, "fpszqrdzyzdiecnjlxctihdz", 243, 110, 274),
      put(:bottle, "eohzzzagcdrzxnghzzqiudyz", 191, 48, 276),
      put(:spoon, "gtzazwfknizicvmxggipgdiz", 112, 93, 203),
      put(:candlestick, "bwcfzauzdxckfxmrzduzyaba", 90, 168, 343),
      put(:boot, "hmzxtaarzazdbipfkazewowl", 160, 227, 324),
    ]
    :undertaker => [
      put(:bottle, "ekazuzfzdgxpkclrziljaqlj", 93, 174, 359),
      put(:pipe, "votiorzaddaacdonopcqhzzx", 87, 82, 252),
      put(:key, "lbazoboljxskvhuexzixtyww", 130, 30, 271),
      put(:boot, "orjaiwbapapypqzuwqzmzatk", 187, 38, 307),
      put(:vase, "mhnsfngdmqzdkgpwzxrrrdxz", 214, 113, 337),
      put(:teapot, "aorvziemzbzzlfazadzkwpfh", 213, 188, 321),
      put(:scissors, "nfnuqtajbknuzufgfxuljzrz", 150, 252, 261),
    ]
    :punch => [
      put(:teapot, "phzsetxjkqaxzraykchtbaaa", 231, 181, 66),
      put(:banana, "vuzwmgenigbgixlickozqtqu", 204, 93, 242),
      put(:key, "saazzagazazrftfzfgxaayje", 134, 41, 95),
      put(:shoe, "goirpwgdmakzrlerjjwhfxdg", 74, 68, 213),
      put(:boot, "twaezlzrjarwjqdkcukawvcf", 98, 103, 165),
      put(:pipe, "dxrzkombaxzodzvildpwvbjj", 76, 154, 65),
      put(:vase, "omneqalvbezwdsucpamfinpz", 112, 228, 308),
      put(:scissors, "qrvwjalvetvzcnyaczjrxglg", 190, 228, 310),
    ]
  }
}
