// Makes a chain of branches from the harness that the page has kept, for its next visit. Each item
// of `rows` is a branch's rows of wires, as [count, diameter, the branch that they go to]. This runs
// in the page, so it can use nothing outside itself.
export function keepChain(rows, extraSleeves = []) {
  const harness = JSON.parse(localStorage.getItem("job"));
  const { settings } = harness.branches[0];
  harness.branches = rows.map((own, index) => {
    const wires = own.map(([count, diameter, goes_to], at) => ({ id: at + 1, diameter, count, goes_to }));
    return { id: index + 1, name: "", leaves_from: index || undefined, wires, settings };
  });

  harness.lists.sleeves.push(...extraSleeves);
  localStorage.setItem("job", JSON.stringify(harness));
  document.body.replaceChildren(); // Otherwise `visit` could take this page for the next.
}
