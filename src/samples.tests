// Worlds that the tests share.
import ./charter { RealmCharter, Realms }
import ./law { Law }

// Two realms with this law, each with two lands.
pub fn twin_realms(law: Law) -> Realms {
  [
    RealmCharter { name: "Aldmark", law, lands: ["Fenmoor", "Highfell"] },
    RealmCharter { name: "Brevia", law, lands: ["Saltmere", "Wolds"] },
  ]
}
