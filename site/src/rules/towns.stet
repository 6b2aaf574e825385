// A few places to start from, most of them known for their comet hunters.
import text_search

pub table Town | label: Str  | latitude: F64 | longitude: F64 | zone: Str {
  kochi        | "Kōchi"     | 33.56         | 133.53         | "Asia/Tokyo"
  hamamatsu    | "Hamamatsu" | 34.71         | 137.73         | "Asia/Tokyo"
  kurashiki    | "Kurashiki" | 34.58         | 133.77         | "Asia/Tokyo"
  nagano       | "Nagano"    | 36.65         | 138.18         | "Asia/Tokyo"
  naha         | "Naha"      | 26.21         | 127.68         | "Asia/Tokyo"
  sapporo      | "Sapporo"   | 43.06         | 141.35         | "Asia/Tokyo"
  sendai       | "Sendai"    | 38.27         | 140.87         | "Asia/Tokyo"
  tokyo        | "Tokyo"     | 35.68         | 139.69         | "Asia/Tokyo"
  adelaide     | "Adelaide"  | -34.93        | 138.6          | "Australia/Adelaide"
  paris        | "Paris"     | 48.85         | 2.34           | "Europe/Paris"
  tucson       | "Tucson"    | 32.22         | -110.97        | "America/Phoenix"
}

// The town with this whole name, whatever its capitals or accents.
pub fn named(name: Str) -> Town? {
  folded = text_search.fold(name.trim())
  Town.all.first_where(town => text_search.fold(town.label) == folded)
}

expect Town.all.all(town => named(town.label) == town)
expect named(" TŌKYŌ ") == :tokyo and named("Ko\u{304}chi") == :kochi
expect named("Sap") is none and named("Naha Bay") is none and named("") is none
