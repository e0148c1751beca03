// Builds a song's JSON from the shorthand of site/src/music/shorthand.stet, as far as the scripts
// need it: notes in the middle octave, syllables, weights, rests and brackets.

function readSound(word) {
  if (word === ".") return "rest";
  const [degree, syllable] = word.split(":");
  return { note: { pitch: { degree }, syllable } };
}

// Takes tokens up to the bracket that closes these parts, or to the end.
function readParts(tokens) {
  const parts = [];
  for (let token = tokens.shift(); token && token !== ")"; token = tokens.shift()) {
    if (token.startsWith("*")) parts.at(-1).weight = Number(token.slice(1));
    else if (token === "(") parts.push({ body: { group: readParts(tokens) } });
    else parts.push({ body: { single: readSound(token) } });
  }
  return parts;
}

// A song in C that's one bar, over and over. `lines` has the four voices, from the Leader down.
export function repeatedBar({ title, tempo = 60, barCount, steps, lines }) {
  const readLine = (text) => ({ beats: readParts(text.match(/[()]|\*?[^\s()*]+/g)) });
  const bar = { steps, lines: lines.map(readLine) };
  return { title, key: "c", tempo, bars: Array(barCount).fill(bar) };
}
