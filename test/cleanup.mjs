#!/usr/bin/env node
// Checks that the other scripts' browser leaves no process or profile behind. Several run at once,
// since a busy machine is where Chromium is slow to end.
import assert from "node:assert/strict"
import { spawnSync } from "node:child_process"
import { existsSync } from "node:fs"
import { withPage } from "./support/browser.mjs"

const isInUse = (profile) => spawnSync("pgrep", ["-f", profile]).status === 0

async function openAndClose() {
  let profile
  await withPage(process.env.SITE, () => {}, async (page) => {
    profile = page.profile
    await page.eventually("the page opens", () => document.querySelector("#deck") !== null)
    await page.press("7")
    await page.eventually("it has a take to lose", () => !!document.querySelector("[role=timer]"))
    assert(isInUse(profile), "pgrep can't find the open browser.")
  })
  assert(!isInUse(profile), "A part of Chromium is still running.")
  assert(!existsSync(profile), "Chromium's profile is still there.")
}

for (let round = 0; round < 3; round++) await Promise.all(Array.from({ length: 3 }, openAndClose))
