#!/usr/bin/env node
// Plays with keys whose place and letter differ. A test's own tab has only a US keyboard.
import assert from "node:assert/strict";
import { test } from "node:test";
import { withTab } from "./support/chromium.mjs";

const keyDown = (tab, code, key) =>
  tab.send("Input.dispatchKeyEvent", { type: "keyDown", code, key, text: key[1] ? "" : key });
const keyUp = (tab, code, key) => tab.send("Input.dispatchKeyEvent", { type: "keyUp", code, key });

async function press(tab, code, key) {
  await keyDown(tab, code, key);
  await keyUp(tab, code, key);
}

// The spark's rays turn by 7 degrees in each tick, and go when the run ends. Before the first move
// there are no ticks, so this gives up after a while.
const waitTicks = (tab, ticks) => tab.call(async ticks => {
  const played = () => document.querySelector("#spark .rays")?.transform.baseVal[0].angle / 7;
  const end = played() + ticks;
  for (let frame = 0; frame < 1000 && played() < end; frame++) await nextFrame();
}, ticks);

// Plays a run that's written as in a link, with just r, R and s.
async function play(tab, run) {
  for (const [, move, ticks] of run.matchAll(/(\D)(\d+)/g)) {
    if (move !== "s") await keyDown(tab, "ArrowRight", "ArrowRight");
    if (move === "R") await press(tab, "Space", " ");
    await waitTicks(tab, Number(ticks));
    await keyUp(tab, "ArrowRight", "ArrowRight");
  }
}

async function start(tab, query) {
  await tab.visit(`/?${query}`);
  for (const label of ["Try this sign", "Light the spark"]) {
    await tab.call(label => {
      [...document.querySelectorAll("button")].find(button => button.innerText === label).click();
    }, label);
  }
}

const look = tab => tab.call(() => ({
  dark: [...document.querySelectorAll(".letter:not(.lit)")].map(it => it.dataset.letter).join(""),
  spark: document.querySelector("#spark")?.getAttribute("transform") ?? null,
  clock: document.querySelector("#clock")?.innerText ?? null,
}));

const ghost = "name=golden+horse+motel&lit=1000001101000100&says=ghost";
const toMiddleOfFirstL = "r43R60s2r104";
const fresh = { dark: "", spark: "translate(-274.0 -110.0)", clock: "0.0" };

test("on Colemak, the key in S's place goes back for a run-up", () => {
  return withTab(process.env.SITE, async tab => {
    await start(tab, ghost);
    await play(tab, toMiddleOfFirstL);
    await press(tab, "KeyS", "r");
    for (const clock of ["4.0", "4.5"]) {
      await waitTicks(tab, 30);
      assert.deepEqual(await look(tab), { dark: "o", spark: "translate(274.0 -50.0)", clock });
    }
  });
});

test("the key in R's place starts over, and so does Dvorak's r", () => {
  return withTab(process.env.SITE, async tab => {
    await start(tab, ghost);
    for (const [code, key] of [["KeyR", "p"], ["KeyR", "к"], ["KeyO", "r"], ["KeyO", "R"]]) {
      await play(tab, toMiddleOfFirstL);
      assert.equal((await look(tab)).dark, "o");
      await press(tab, code, key);
      assert.deepEqual(await look(tab), fresh, `${code} typing ${key}`);
    }
  });
});

test("after a win, the keys in the places of W, A, S and D leave the finished sign up", () => {
  return withTab(process.env.SITE, async tab => {
    await start(tab, "name=mam&lit=010&says=a");
    await play(tab, "r30R76R66R53");
    for (const code of ["KeyW", "KeyA", "KeyS", "KeyD"]) {
      await press(tab, code, "r");
      assert.deepEqual(await look(tab), { dark: "mm", spark: null, clock: null }, code);
    }

    await press(tab, "KeyR", "к");
    assert.deepEqual(await look(tab), fresh);
  });
});

test("in a field, each of those keys types its letter", () => {
  return withTab(process.env.SITE, async tab => {
    await tab.visit("/");
    await tab.call(() => document.querySelector("#name").select());
    for (const [code, key] of [["KeyR", "p"], ["KeyS", "r"], ["KeyO", "r"]]) {
      await press(tab, code, key);
    }

    assert.equal(await tab.call(() => document.querySelector("#name").value), "prr");
  });
});
