// What a person does and sees on the built page. A place is [across, down], in the card's units.
import { site, until } from "./built_site.mjs";

const [cardWidth, cardHeight] = [6000, 3600];

const touchEvents = { press: "touchStart", move: "touchMove", lift: "touchEnd", cancel: "touchCancel" };

// These are a stylus's too.
const mouseEvents = {
  press: { type: "mousePressed", button: "left", buttons: 1 },
  move: { type: "mouseMoved", button: "left", buttons: 1 },
  lift: { type: "mouseReleased", button: "left", buttons: 0 },
  hover: { type: "mouseMoved", button: "none", buttons: 0 },
};

// A window for the page, which is empty until `load`. It has all that Chromium's windows have.
export async function openEditor(chromium, width = 1280) {
  return {
    ...(await chromium.openWindow(width, 800)),

    // Leaves this card for the next `load`, where an earlier version of the page kept one. The page
    // looks there only if it has kept none itself, so that's cleared.
    async store(card) {
      await this.visit(`${site}/blank.html`);
      await this.call("Storage.clearDataForOrigin", { origin: site, storageTypes: "all" });
      await this.run((card) => localStorage.setItem("card", JSON.stringify(card)), card);
    },

    // Opens the page. If it's to show a known `card`, this waits for all of that one's clips too.
    async load(card) {
      await this.visit(site);
      await until("the editor", () => this.run(() => document.querySelector("#card") !== null));
      const clips = () => this.run(() => document.querySelectorAll(".clip").length);
      if (card) await until("the card", async () => (await clips()) === card.track.clips.length);
    },

    catchUp() {
      return this.run(async () => {
        for (const _ of [1, 2]) await new Promise(requestAnimationFrame);
      });
    },

    // Presses the button that has this label, and waits for the page to catch up.
    async press(label) {
      await this.run((label) => {
        [...document.querySelectorAll("button")].find((button) => (button.ariaLabel ?? button.textContent) === label).click();
      }, label);
      await this.catchUp();
    },

    async onScreen(places) {
      const card = await this.run(() => document.querySelector("#card").getBoundingClientRect().toJSON());
      return places.map(([x, y]) => ({ x: card.x + (card.width * x) / cardWidth, y: card.y + (card.height * y) / cardHeight }));
    },

    // Has a `pointer`, which is "mouse", "pen" or "touch", take one of the steps that are listed
    // above. A touch needs no place to leave from.
    async point(pointer, step, place) {
      const [spot] = await this.onScreen(place ? [place] : []);
      await this.send(pointer, step, spot);
    },

    // The same at a `spot` on the screen. This asks the page nothing first, so it can be busy.
    send(pointer, step, spot) {
      if (pointer !== "touch") return this.call("Input.dispatchMouseEvent", { pointerType: pointer, ...mouseEvents[step], ...spot });
      const isDown = step === "press" || step === "move";
      return this.call("Input.dispatchTouchEvent", { type: touchEvents[step], touchPoints: isDown ? [spot] : [] });
    },

    // The places of each clip on the track.
    async ink() {
      const paths = await this.run(() => [...document.querySelectorAll(".thumbnail .part")].map((path) => path.getAttribute("d")));
      return paths.map((path) => path.slice(1).split("L").map((place) => place.split(" ").map(Number)));
    },
  };
}
