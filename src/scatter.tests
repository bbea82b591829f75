import ./rules { only }
import ./trials { Trial }

fn usages(mibs: [Int]) -> List<Usage> {
  mibs.map(mib => Usage { memory_kib: 1024 * mib, threads: 1, cpu_percent: 0.0 })
}

// The saving from the first readings to the second, in a study whose other combinations each read
// 100 MiB and then `usual_gap` more.
fn saving(before: List<Int>, after: List<Int>, usual_gap: Int) -> Text {
  repeats = List.filled(5, usages([100, 100 + usual_gap])) + [usages(before), usages(after)]
  var made = List<Trial>()
  for at, readings in repeats {
    for usage in readings {
      made.push(Trial { loaded: only("p{at}"), outcome: :settled(usage) })
    }
  }

  found = Scatter(:memory, Criteria {}, Tallies(made)).difference(usages(before), usages(after))
  "{found.estimate.value}{if found.is_rough { ", rough" } else { "" }}"
}

test saving {
  [147, 148], [137], 0          => "10.5"
  [147, 197], [137], 0          => "10, rough"
  [147, 147], [187, 137], 0     => "10, rough"
  [147, 97, 147], [137], 0      => "10, rough"
  [147, 153], [137], 0          => "10, rough"
  [147, 153], [137], 3          => "13"
  [147, 197], [137], 50         => "10, rough"
  [9000, 9004], [8990, 8990], 0 => "10, rough"
}
