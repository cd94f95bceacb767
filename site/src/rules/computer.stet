// A good turn for each sheet. These came from a random search, and may well be beatable.
import ./flick { Flick }
import ./notation
import ./sheets { Sheet }

pub fn turn(sheet: Sheet) -> List<Flick> {
  notation.parse_flicks(written(sheet)) else panic("the computer's turn is misspelled")
}

table written(sheet: Sheet) -> Str {
  :first   => "81.-40.46_1.3.43_22.140.53_88.-168.45_73.-39.46_11.12.40_20.72.45"
  :gate    => "96.-1.72_21.132.53_83.-178.32_78.-120.50_91.-8.41_23.49.55_76.-180.39_79.-146.66"
  :posts   => "0.50.20_26.27.41_95.-176.55_97.-10.31_86.-113.15_48.-38.57_31.132.40_93.-172.53_86.-16.67_18.83.42"
  :alley   => "22.0.34_81.57.84_77.6.41_10.-124.56_100.175.38_75.109.21_86.106.45_98.4.41_26.-53.40"
  :thicket => "67.0.35_89.53.46_48.0.45_11.-135.54_15.-175.34_77.121.51_87.8.41_19.-39.48"
}
