// Reads the filled shapes back from a PDF. It knows only as much of the format as Chromium writes,
// where a resource such as /G12 is named for its object's number.
import zlib from "node:zlib";

const pixelsInPoint = 96 / 72;

function readObjects(pdf) {
  const objects = new Map();
  for (const [, number, body] of pdf.toString("latin1").matchAll(/^(\d+) 0 obj\n(.*?)\nendobj$/gms)) {
    const [, head = body, raw = ""] = body.match(/^(.*?) stream\n(.*)\nendstream$/s) ?? [];
    const isPacked = head.includes("/FlateDecode");
    const stream = isPacked ? zlib.inflateSync(Buffer.from(raw, "latin1")).toString("latin1") : raw;
    objects.set(number, { head, stream });
  }

  return objects;
}

const apply = ([a, b, c, d, e, f], x, y) => [a * x + c * y + e, b * x + d * y + f];

function compose(outer, [a, b, c, d, e, f]) {
  const linear = [...outer.slice(0, 4), 0, 0];
  return [...apply(linear, a, b), ...apply(linear, c, d), ...apply(outer, e, f)];
}

function boxAround(points) {
  const [xs, ys] = [points.map((it) => it[0]), points.map((it) => it[1])];
  return { left: Math.min(...xs), right: Math.max(...xs), bottom: Math.min(...ys), top: Math.max(...ys) };
}

// The part that two boxes share, if it's large enough to see.
export function overlap(a, b) {
  if (!a || !b) return null;
  const [left, right] = [Math.max(a.left, b.left), Math.min(a.right, b.right)];
  const [bottom, top] = [Math.max(a.bottom, b.bottom), Math.min(a.top, b.top)];
  const [width, height] = [right - left, top - bottom];
  return width > 0.25 && height > 0.25 ? { left, right, bottom, top, width, height } : null;
}

// A gradient that repeats has a function that drops the whole number from its position.
function repeats(objects, number) {
  const { head, stream } = objects.get(number);
  return stream.includes("truncate")
    || [...head.matchAll(/(\d+) 0 R/g)].some(([, inner]) => repeats(objects, inner));
}

function* fills(objects, number, start) {
  const saved = [];
  let state = { ...start }, operands = [], points = [];
  for (const word of objects.get(number).stream.match(/\/?[^\s/]+/g)) {
    if (!/^[a-zA-Z]/.test(word)) {
      operands.push(word);
      continue;
    }

    const numbers = operands.map(Number), resource = operands.at(-1)?.slice(2);
    const [x, y, width, height] = numbers;
    const addPoint = (x, y) => points.push(apply(state.matrix, x, y));
    operands = [];
    switch (word) {
      case "q": saved.push({ ...state }); break;
      case "Q": state = saved.pop(); break;
      case "cm": state.matrix = compose(state.matrix, numbers); break;
      case "rg": state.paint = `rgb(${numbers.map((it) => Math.round(it * 255)).join(", ")})`; break;
      case "scn": state.paint = repeats(objects, resource) ? "hatching" : "gradient"; break;
      case "gs": state.opacity = Number(objects.get(resource).head.match(/\/ca (\S+)/)?.[1] ?? 1); break;
      case "m": case "l": case "c": addPoint(...numbers.slice(-2)); break;
      case "re": addPoint(x, y); addPoint(x + width, y + height); break;
      case "W": case "W*": state.clip = overlap(state.clip, boxAround(points)); break;
      case "Do": yield* fills(objects, resource, state); break;
      case "f": case "f*": case "B": case "B*":
        yield { paint: state.paint, opacity: state.opacity, box: overlap(state.clip, boxAround(points)) };
      // Painting a path ends it, so this falls through.
      case "n": case "S": points = [];
    }
  }
}

// Returns each shape's sheet, paint, opacity and box in pixels, in the order that they're painted.
export function shapesIn(pdf) {
  const objects = readObjects(pdf);
  const sheets = [...objects.values()].flatMap(({ head }) => head.match(/\/Contents (\d+) 0 R/)?.[1] ?? []);
  const clip = { left: 0, right: Infinity, bottom: 0, top: Infinity };
  const start = { matrix: [pixelsInPoint, 0, 0, pixelsInPoint, 0, 0], opacity: 1, clip };
  return sheets.flatMap((number, sheet) =>
    [...fills(objects, number, start)].filter((it) => it.box).map((it) => ({ ...it, sheet }))
  );
}
