// Small mirrors that the tests of several modules start from.
import ./desk { Desk }

// Two projects share the file "license", and zlib's first two releases share "docs".
pub fn mirror() -> Desk {
  Desk([
    "PROJECT zlib 1 0",
    "PUBLISH zlib 1 2021-01-01; 100 z1; 20 docs; 3 license",
    "PUBLISH zlib 2 2022-01-01; 200 z2; 20 docs; 3 license",
    "PUBLISH zlib 3 2023-01-01; 400 z3",
    "PROJECT curl 0 0",
    "PUBLISH curl 1 2022-06-01; 50 c1; 3 license",
  ])
}

// iso's first two releases share "doc", and liba and libb share "common".
pub fn three_projects() -> Desk {
  Desk([
    "PROJECT iso 1 0",
    "PUBLISH iso 1 2021-01-01; 4000 iso1; 500 doc",
    "PUBLISH iso 2 2022-01-01; 6000 iso2; 500 doc",
    "PUBLISH iso 3 2023-01-01; 5000 iso3",
    "PROJECT liba 1 0",
    "PUBLISH liba 1 2015-01-01; 100 a1; 50 common",
    "PUBLISH liba 2 2016-01-01; 200 a2",
    "PUBLISH liba 3 2024-01-01; 300 a3",
    "PROJECT libb 1 0",
    "PUBLISH libb 1 2017-01-01; 400 b1; 50 common",
    "PUBLISH libb 2 2024-01-01; 700 b2",
  ])
}

// Only the older of z's two releases has "doc".
pub fn docs_in_the_older() -> Desk {
  Desk(["PROJECT z 0 0", "PUBLISH z 1 2020-01-01; 100 a; 20 doc", "PUBLISH z 2 2021-01-01; 200 b"])
}
