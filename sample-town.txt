# A made-up town.
TOWN 三重県 三重郡 八千代町

DISTRICT 本町一丁目 blocks 1-20
DISTRICT 本町二丁目 blocks 1-20,25
DISTRICT 三番町 blocks 1-30
DISTRICT 大字五日市 lots 1-3000

FORMER 五軒家 三番町
FORMER 七宿 本町一丁目 1-10
FORMER 七宿 本町二丁目 8-20
