#!/usr/bin/env node
// Looks at the page's pixels under a high-contrast theme, which a page test can't turn on.
import assert from "node:assert/strict";
import { withPage } from "./support/chromium.mjs";

const town = "house.any.month.kigali.20.20.feb-may-aug-nov.80.none.long_shots";

// This has every verdict, and passes that share their cloud.
const maize = "plot.color.five_days.ashanti.50.50.mar-apr-may-jun-jul-aug-sep-oct.80.none.long_shots";

// Anything that has neither words nor parts can only be there to be seen. An SVG keeps its colors.
const shapes = ":is(.questions, main) :is(i, span, div):empty:not(svg *)";

// Runs in the page. For each match, `ink` is the share of its box that stands out by 3 to 1 from
// the picture without it, and `color` is the average over its box.
async function measure(selector, pictures) {
  const [shown, hidden] = await Promise.all(pictures.map(async base64 => {
    const bytes = Uint8Array.from(atob(base64), letter => letter.charCodeAt(0));
    const bitmap = await createImageBitmap(new Blob([bytes]));
    const pen = new OffscreenCanvas(bitmap.width, bitmap.height).getContext("2d");
    pen.drawImage(bitmap, 0, 0);
    return pen;
  }));

  const linear = value => (value <= 10 ? value / 3295 : ((value / 255 + 0.055) / 1.055) ** 2.4);
  const light = ([r, g, b]) => 0.2126 * linear(r) + 0.7152 * linear(g) + 0.0722 * linear(b) + 0.05;
  const contrast = (a, b) => Math.max(light(a) / light(b), light(b) / light(a));

  const hasArea = element => element.offsetWidth > 1 && element.offsetHeight > 1;
  return [...document.querySelectorAll(selector)].filter(hasArea).map(element => {
    const { x, y, width, height } = element.getBoundingClientRect();
    const [pixels, behind] = [shown, hidden].map(pen => {
      const { data } = pen.getImageData(...[x, y, width, height].map(Math.round));
      return Array.from({ length: data.length / 4 }, (_, i) => [...data.slice(4 * i, 4 * i + 3)]);
    });
    const ink = pixels.filter((pixel, i) => contrast(pixel, behind[i]) >= 3).length / pixels.length;
    const color = [0, 1, 2].map(i => pixels.reduce((sum, one) => sum + one[i], 0) / pixels.length);
    return { html: element.outerHTML, date: Number(element.dataset.date), ink, color };
  });
}

function assertToldApart(kinds, what) {
  for (const [i, one] of kinds.entries()) {
    for (const other of kinds.slice(0, i)) {
      const distance = Math.hypot(...one.color.map((value, part) => value - other.color[part]));
      assert.ok(distance > 30, `${what}: ${one.html} looks like ${other.html}`);
    }
  }
}

await withPage(async ({ send, run, open }) => {
  async function look(selector) {
    const pictures = [];
    for (const opacity of ["", "0"]) {
      await setOpacity(selector, opacity);
      pictures.push((await send("Page.captureScreenshot")).data);
    }
    await setOpacity(selector, "");
    return run(measure, selector, pictures);
  }

  async function lookAtOneOfEach(selectors) {
    const found = [];
    for (const selector of selectors) found.push((await look(selector))[0]);
    return found;
  }

  const setOpacity = (...values) => run((selector, opacity) => {
    for (const element of document.querySelectorAll(selector)) element.style.opacity = opacity;
  }, ...values);

  // The window is tall enough for the whole page.
  const size = { width: 1280, height: 3200, deviceScaleFactor: 1, mobile: false };
  await send("Emulation.setDeviceMetricsOverride", size);

  for (const scheme of ["light", "dark"]) {
    await send("Emulation.setEmulatedMedia", {
      features: [
        { name: "forced-colors", value: "active" },
        { name: "prefers-color-scheme", value: scheme },
        { name: "prefers-reduced-motion", value: "reduce" },
      ],
    });

    await open(town);
    const bars = await look(".bar");
    assert.deepEqual(bars.map(bar => bar.ink > 0.9), [true, true, true, true], `${scheme} bars`);

    // An ordered pass is a disk, and one that isn't is a dot.
    const passes = await look(".passes.camera .mark");
    const dates = test => passes.filter(pass => test(pass.ink)).map(pass => pass.date);
    assert.deepEqual(dates(ink => ink > 0.6), [1, 9, 13, 17, 21, 29], `${scheme} ordered passes`);
    assert.deepEqual(dates(ink => ink > 0 && ink < 0.2), [5, 25], `${scheme} other passes`);

    const keys = await look(".legend i, figcaption i");
    assert.equal(keys.filter(key => key.ink > 0).length, 8, `${scheme} keys`);

    await open(maize);
    const verdicts = [".bar.covered", ".bar.at_risk", ".bar.blind"];
    assertToldApart(await lookAtOneOfEach(verdicts), `${scheme} bars`);

    // A trial year adds a kind of bar. This takes one that misses some of the covered periods.
    const outcomes = [".bar.covered.missed", ".bar.covered:not(.missed)"];
    await run(async kinds => {
      while (!kinds.every(kind => document.querySelector(kind))) {
        document.querySelector(".draw button").click();
        await new Promise(requestAnimationFrame);
      }
    }, outcomes);
    assertToldApart(await lookAtOneOfEach(outcomes), `${scheme} bars`);

    const drawn = await look(shapes);
    const unseen = drawn.filter(shape => shape.ink === 0).map(shape => shape.html);
    assert.ok(drawn.length > 100, `${scheme}: the shapes should be found`);
    assert.equal(unseen.length, 0, `${scheme}: ${unseen.length} shapes don't show: ${unseen[0]}`);

    for (const key of [".season > .legend i", ".days .legend i", "figcaption i"]) {
      assertToldApart(await look(key), `${scheme} keys`);
    }
  }
});
