// Stands in for the element that holds the plan, with just enough layout to say which row of the
// unfinished commands is under the pointer. The page is too short to scroll unless it's padded.
import assert from "node:assert/strict";

const rowHeight = 30;

export class Plan extends EventTarget {
  style = {};
  rows = [];
  pointerY = null;
  draws = 0;
  #offline;
  #html = "";
  #scrolled = 0;
  #focused = null;
  #hasTable = false;

  constructor(offline) { super(); this.#offline = offline; }

  get innerHTML() { return this.#html; }
  set innerHTML(html) {
    this.#html = html;
    this.draws++;
    this.#focused = null;
    this.rows = [...html.matchAll(/<button id="([^"]+)"/g)].map(([, id]) => this.#newRow({ id, isButton: true }));
    this.#hasTable = this.rows.length > 0;
  }

  get table() {
    const insertRow = index => {
      assert(index <= this.rows.length + this.#hasTable);
      const row = this.#newRow({});
      this.rows.splice(Math.max(index - 1, 0), 0, row);
      return row;
    };
    return { rows: { length: this.rows.length + this.#hasTable }, insertRow };
  }

  find(id) {
    if (id === "unfinished") return { querySelector: () => this.#hasTable ? this.table : null, appendChild: it => it };
    return this.rows.find(row => row.control.id === id)?.control;
  }

  querySelector(selector) {
    const found = { ":focus": this.#focused, "tr:hover [id]": this.#rowAt(this.pointerY)?.control ?? null }[selector];
    assert(found !== undefined, selector);
    return found;
  }

  querySelectorAll(selector) {
    assert.equal(selector, "button");
    return this.rows.map(row => row.control).filter(control => control.isButton);
  }

  scrollBy(pixels) { this.#scrolled = Math.max(this.#scrollTop() + pixels, 0); }
  middleOf(id) { return this.#top(this.find(id).closest()) + rowHeight / 2; }
  pointAt(id) { this.pointerY = this.middleOf(id); }
  buttonUnderPointer() { return this.buttonAt(this.pointerY); }

  buttonAt(y) {
    const control = this.#rowAt(y)?.control;
    return control?.isButton ? control.id : undefined;
  }

  #newRow(control) {
    const plan = this;
    const getBoundingClientRect = () => ({ top: plan.#top(row), left: 0, height: rowHeight });
    const row = {
      control: Object.assign(control, { closest: () => row, focus: () => { plan.#focused = control; }, getBoundingClientRect }),
      style: {},
      get rowIndex() { return plan.rows.indexOf(row) + plan.#hasTable; },
      insertCell: () => control,
      getBoundingClientRect,
    };
    return row;
  }

  #scrollTop() { return this.style.paddingBottom ? this.#scrolled : 0; }

  #top(row) {
    const lanes = this.#html.split('class="lane"').length - 1;
    const above = (this.#offline.hidden ? 0 : 50) + (parseFloat(this.style.paddingTop) || 0) + 40 * lanes;
    return above + row.rowIndex * rowHeight - this.#scrollTop();
  }

  #rowAt(y) {
    return this.rows.find(row => y !== null && this.#top(row) <= y && y < this.#top(row) + rowHeight);
  }
}
