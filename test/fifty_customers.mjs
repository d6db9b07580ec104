#!/usr/bin/env node
// Times the built site in Chromium, with 24,000 prefixes over three suppliers and customers of 200
// prefixes each. The customers use all the suppliers, and then each choice of them in turn.
import { spawn } from "node:child_process";
import { once } from "node:events";
import { existsSync, mkdtempSync, readFileSync, rmSync } from "node:fs";
import { createServer } from "node:http";
import { tmpdir } from "node:os";
import { extname, join } from "node:path";

// With fifty customers a step may take three seconds. On a slow machine it may take longer, up to
// five times what one customer's Losses takes there.
const mostSeconds = 3;
const mostSlowdown = 5;

// These work out both the losses and a proposal, so they count as two steps.
const doubleSteps = ["open a proposal", "schedule it"];

// Each area has a broad prefix and 119 narrow ones, and every customer pays $0.02 for all of it.
// The areas are all under +1, so that one rate for +1 touches the whole book. Two prefixes in
// each lose money, unless DEAR_IN_AREA says how many.
const areas = 200;
const prefixesInArea = 120;
const dearInArea = Number(process.env.DEAR_IN_AREA ?? 2);

const everyChoice = [undefined, [1], [2], [3], [1, 2], [1, 3], [2, 3], [1, 2, 3]];

function register(choices) {
  const listing = (price) => ({ destination: "", history: { changes: [{ from: "2020-01-01", price }] } });
  const decks = [{}, {}, {}];
  const sold = {};
  for (let area = 0; area < areas; area++) {
    const broad = `1${200 + area}`;
    sold[broad] = listing(0.02);
    decks[0][broad] = listing(0.01);
    for (let at = 1; at < prefixesInArea; at++) {
      const isDear = at <= dearInArea;
      decks[isDear ? 0 : at % 3][`${broad}${100 + at * 7}`] = listing(isDear ? 0.2 : 0.012);
    }
  }

  const party = (id, listings) => ({ id, name: `List ${id}`, deck: { listings } });
  return JSON.stringify({
    suppliers: decks.map((listings, at) => party(at + 1, listings)),
    customers: choices.map((choice, at) => ({ ...party(at + 4, sold), choice })),
    next_id: choices.length + 4,
  });
}

const types = { ".html": "text/html", ".js": "text/javascript", ".css": "text/css" };
const server = createServer((request, response) => {
  const path = new URL(request.url, "http://site").pathname;
  const file = join(process.env.SITE, extname(path) ? path : "index.html");
  if (!existsSync(file)) return response.writeHead(404).end();
  response.writeHead(200, { "content-type": types[extname(file)] ?? "text/plain" }).end(readFileSync(file));
});
await once(server.listen(0, "127.0.0.1"), "listening");

// Chromium takes commands on one pipe and answers on another, each ended by a zero byte.
const profile = mkdtempSync(join(tmpdir(), "rates-"));
const chromium = spawn(
  process.env.CHROME_PATH ?? "chromium",
  ["--headless", "--no-sandbox", "--remote-debugging-pipe", `--user-data-dir=${profile}`],
  { stdio: ["ignore", "ignore", "ignore", "pipe", "pipe"], timeout: 300_000 },
);
const answers = new EventTarget();
let unread = "";
let lastId = 0;
chromium.stdio[4].setEncoding("utf8").on("data", (text) => {
  const messages = (unread + text).split("\0");
  unread = messages.pop();
  for (const detail of messages.map((message) => JSON.parse(message))) {
    answers.dispatchEvent(new CustomEvent(detail.id ?? detail.method, { detail }));
  }
});

async function send(method, params, sessionId) {
  chromium.stdio[3].write(`${JSON.stringify({ id: ++lastId, method, params, sessionId })}\0`);
  const [{ detail }] = await once(answers, `${lastId}`, { signal: AbortSignal.timeout(120_000) });
  if (detail.error ?? detail.result.exceptionDetails) throw new Error(JSON.stringify(detail));
  return detail.result;
}

const { targetId } = await send("Target.createTarget", { url: "about:blank" });
const { sessionId } = await send("Target.attachToTarget", { targetId, flatten: true });
await send("Page.enable", {}, sessionId);

async function run(expression) {
  const params = { expression, awaitPromise: true, returnByValue: true };
  return (await send("Runtime.evaluate", params, sessionId)).result.value;
}

async function visit(path) {
  const loaded = once(answers, "Page.loadEventFired");
  await send("Page.navigate", { url: `http://127.0.0.1:${server.address().port}${path}` }, sessionId);
  await loaded;
}

async function until(condition) {
  await run(`(async () => { do await new Promise(requestAnimationFrame); while (!(${condition})) })()`);
}

const shows = (text) => `document.body.innerText.includes(${JSON.stringify(text)})`;
const find = (tag, text) => `[...document.querySelectorAll("${tag}")].find(it => it.innerText.trim() == "${text}")`;
const click = (tag, text) => run(`${find(tag, text)}.click()`);

async function type(label, text) {
  await run(`${find("label", label)}.control.focus()`);
  await send("Input.insertText", { text }, sessionId);
}

// Returns the seconds from the start of a step until the page has drawn the answer that it should.
async function time(step, condition) {
  const start = performance.now();
  await step();
  await until(condition);
  return (performance.now() - start) / 1000;
}

async function timeRate(listId, prefix, price, preview) {
  await visit(`/lists/${listId}`);
  await until(shows("Add rate"));
  await click("button", "Add rate");
  await until(shows("Dollars a minute"));
  await type("Prefix", prefix);
  return [
    await time(() => type("Dollars a minute", price), shows(preview)),
    await time(() => click("button", "Save rate"), `!${shows("Save rate")}`),
  ];
}

async function timeChoice(listId, supplier, preview) {
  await visit(`/lists/${listId}`);
  await until(shows("Choose suppliers"));
  await click("button", "Choose suppliers");
  await until(shows("Just the ones that I choose"));
  await click("label", "Just the ones that I choose");
  await until(`document.querySelector("[role=combobox]")`);
  await run(`document.querySelector("[role=combobox]").focus()`);
  await send("Input.insertText", { text: supplier }, sessionId);
  await until(find("[role=option]", supplier));
  return time(() => click("[role=option]", supplier), shows(preview));
}

async function timeProposal(listId) {
  const opened = await time(() => visit(`/proposals?customer=${listId}`), shows("Leave out"));
  return [
    opened,
    await time(() => click("label", "Block them until then"), shows("Blocked")),
    await time(() => click("button", "Schedule and give notice"), shows("Nothing loses money meanwhile")),
  ];
}

// Only the first supplier has the broad prefixes and the dear ones. So a customer that doesn't use
// it loses nothing, and has no route for the rest of each area.
async function timeBook(customerCount, turns = [undefined]) {
  const choices = Array.from({ length: customerCount }, (_, at) => turns[at % turns.length]);
  const losing = choices.filter((choice) => choice?.includes(1) ?? true).length;
  const count = (each) => (each * losing).toLocaleString("en-US");
  const unrouted = ((customerCount - losing) * areas).toLocaleString("en-US");
  const times = {};
  await visit("/lists");
  await run(`localStorage.setItem("register", ${JSON.stringify(register(choices))})`);
  times["open Losses"] = await time(() => visit("/"), shows(`${count(areas * dearInArea)} ranges`));
  if (losing < customerCount) await until(shows(`${unrouted} ranges are sold with no route`));
  times["preview a choice"] = await timeChoice(4, "List 2", `leaves ${areas} ranges sold with no route`);
  [times["preview a supplier's narrow rate"], times["save that"]] =
    await timeRate(1, "12009999", "0.5", `opens or deepens ${count(1)} loss`);
  [times["preview a supplier's rate for all of +1"], times["save that one"]] =
    await timeRate(2, "1", "0.5", "What changes");
  [times["preview a customer's rate"], times["save the customer's"]] =
    await timeRate(4, "12019999", "0.001", "opens or deepens 1 loss");
  [times["open a proposal"], times["add its blocks"], times["schedule it"]] = await timeProposal(4);
  return times;
}

try {
  const [one, fifty, differing] = [await timeBook(1), await timeBook(50), await timeBook(50, everyChoice)];
  for (const step in one) {
    const limit = Math.max(mostSeconds, mostSlowdown * one["open Losses"]) * (doubleSteps.includes(step) ? 2 : 1);
    const isSlow = Math.max(fifty[step], differing[step]) > limit;
    console.log(`${step}: ${one[step].toFixed(1)} s for one, ${fifty[step].toFixed(1)} s for fifty, ${differing[step].toFixed(1)} s on differing choices${isSlow ? ", TOO SLOW" : ""}`);
    if (isSlow) process.exitCode = 1;
  }
} finally {
  await send("Browser.close");
  await once(chromium, "close");
  server.close();
  rmSync(profile, { recursive: true, force: true });
}
