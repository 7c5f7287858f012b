// The towns that tests share.
import ./listing
import ./town { Town }

// The full name of each town here, with which all of its standard forms begin.
pub const prefix = "三重県三重郡八千代町"

pub fn town_of(lines: Str) -> Town {
  var loaded = Town()
  loaded.load(listing.parse(lines))
  loaded
}

const sample_file: [u8] = embed "../sample-town.txt"

pub const sample_table: Text = sample_file.utf8_lossy()

// The town of sample-town.txt.
pub fn sample_town(more_lines: Str = "") -> Town { town_of(sample_table + more_lines) }

// What 本町1-2-3 stands for there.
pub const sample_house = "本町一丁目2番3号"

const overlapping_table = """
  TOWN 三重県 三重郡 八千代町
  DISTRICT 本町 lots 1-500
  DISTRICT 本町一丁目 blocks 1-20
  DISTRICT 本町二丁目 blocks 1-20,25
  DISTRICT 本町三番町 blocks 1-20
  DISTRICT 一番町 blocks 1-30
  DISTRICT 六本木 blocks 1-30
  DISTRICT 北二十四条西3丁目 blocks 1-9
  DISTRICT 十余 lots 1-99
  DISTRICT 十余三 lots 1-50
  DISTRICT 大字四日市 lots 1-3000
  DISTRICT 八千代町東 lots 1-99
  DISTRICT 緑ケ丘 blocks 1-40
  FORMER 五軒家 一番町
  FORMER 七宿 本町一丁目 1-10
  FORMER 七宿 本町二丁目 8-20
  FORMER 七宿 大字四日市 20,100-200
  FORMER 六本木 緑ケ丘 30-40
  FORMER 九鬼村四日市 大字四日市
  """

// Many of this town's names begin with another, or could be read as another and a number.
pub fn overlapping_town() -> Town { town_of(overlapping_table) }

// The town of sample-town.txt, after it has renumbered some lots. This has 20 lines.
pub const renumbered_table: Text = sample_table + """
  FORMER 九鬼 大字五日市
  RENUMBER 六地蔵 1234-5 本町一丁目 4-7
  RENUMBER 六地蔵 1234-6 本町二丁目 25-1
  RENUMBER 六地蔵 88 本町一丁目 5-1
  RENUMBER 六地蔵 88 本町一丁目 5-2
  RENUMBER 五軒家 12-5 三番町 3-8
  RENUMBER 大字五日市 700-1 本町二丁目 6-2
  RENUMBER 大字五日市 701 大字五日市 2900-3
  RENUMBER 三番町 14-2 三番町 20-1
  """

pub fn renumbered_town(more_lines: Str = "") -> Town { town_of("{renumbered_table}\n{more_lines}") }

// The sample town, with a name that ends in a numeral, and an old lot whose branches each have
// their own new address. A number that's misread there gives a neighbor's address.
pub const neighbors_table: Text = sample_table + """
  DISTRICT 十余三 lots 1-500
  RENUMBER 六地蔵 88 本町一丁目 5-1
  RENUMBER 六地蔵 88-1 本町二丁目 6-2
  RENUMBER 六地蔵 88-2 本町二丁目 7-3
  """

pub fn neighbors_town(more_lines: Str = "") -> Town { town_of("{neighbors_table}\n{more_lines}") }
