// Songs to start from. The words are isiZulu for "Come, let us sing, together, all of us."
import ./shorthand { read_bar }
import ./song { Song }

pub fn wozani() -> Song {
  bars = [
    read_bar(2, ["s:Wo- l:za- s:ni", ". .", ". .", "d:Wo- s,:za"]),
    read_bar(2, ["m:si- r:cu- (d:le .)", ". (s,:ma*2 .)", ". (m:ma*2 .)", "d:wo- (d:za*2 .)"]),
    read_bar(2, [
      "(l:ka- l:nye d':ka-) (t:nye*2 s:we)",
      "(f:ka- f:nye) (r:ka- r:nye)",
      "d':ka- (- s:nye)",
      "(f:ka- f:nye) (s:ka- s,:nye)",
    ]),
    read_bar(2, [
      "(s:son-*2 m:ke) (- .)",
      "m:son- (d:ke .)",
      "d':son- (s:ke .)",
      "d:son- (d:ke .)",
    ]),
  ]
  Song { title: "Wozani sicule", key: :f, tempo: 56, bars }
}

pub fn cross_rhythms() -> Song {
  bars = [
    read_bar(2, ["s:one s:two s:three", ".", ".", "d:dum d:dum"]),
    read_bar(3, ["s:one s:two s:three s:four", ".", ".", "d:dum d:dum d:dum"]),
    read_bar(2, ["s:one s:two s:three s:four s:five", ".", ".", "d:dum d:dum"]),
    read_bar(4, [
      "d':la*3 t:la*3 s:la*2",
      "m:ha m:ha m:ha",
      "s:ho s:ho",
      "d:dum d:dum d:dum d:dum",
    ]),
  ]
  Song { title: "Cross-rhythm warm-up", key: :d, tempo: 60, bars }
}
