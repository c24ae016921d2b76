@import "stet/look";
@palette { color: #e0b060; gray: cool }

html, body { margin: 0; background: #0a0d19; }
main { position: relative; display: grid; place-items: center; min-height: 100dvh; color: #dfe4f5; background: none; }
canvas { position: absolute; inset: 0; width: 100%; height: 100%; }
main > .alert { position: relative; }

/* Everything on the stage is sized in ems, so that it scales with the picture. */
.stage { position: relative; container-type: inline-size; width: min(100vw, 160dvh); }
.placed { position: absolute; font-size: 1.07cqw; line-height: 1.3; font-variant-numeric: tabular-nums; }
.placed small { font-size: 0.86em; color: #9aa5c7; }

h1 { margin: 0; font: italic 400 3em/1 Georgia, "Times New Roman", serif; color: #f0cf94; }
h1 span { display: block; margin-top: 0.25em; font-size: 0.46em; letter-spacing: 0.04em; color: #b9c2e0; }

.ruby { --kind: #ff6d87; }
.amber { --kind: #ffb533; }
.jade { --kind: #35e8a0; }
.cobalt { --kind: #62abff; }
.orchid { --kind: #d786ff; }
.gray { --kind: #aaa; }
.kind-name { color: var(--kind); font-weight: 600; }

.chart { position: absolute; inset: 0; cursor: crosshair; touch-action: none; user-select: none; }
.chart > *, .legend { position: absolute; margin: 0; white-space: nowrap; pointer-events: none; }
.chart .reading { left: 1em; top: 0.7em; }
.chart .reading b { font-size: 1.5em; font-weight: 500; }
.chart .beat-tick { top: 101.5%; translate: -50%; }
.chart .volt-tick { right: 101.2%; translate: 0 50%; }
.chart .beat-axis { top: 101.5%; right: 0; }
.chart .volt-axis { top: 0; right: 101.2%; }

/* Five rows reach the faint edge of Ruby's region, so the words have a dark halo. */
.legend { right: 0.5em; bottom: 0.7em; width: 11.8em; padding: 0; list-style: none; user-select: none; }
.legend li { display: grid; grid-template-columns: minmax(0, 1fr) 2.1em; margin: 0; }
.legend .forecast { text-shadow: 0 0 0.15em #0a0d19, 0 0 0.3em #0a0d19, 0 0 0.3em #0a0d19; }
.legend .kind-name { display: inline-block; width: 3.7em; }
.legend .lost .forecast { color: #8490b5; }
.legend .count { padding-right: 0.2em; border-radius: 0.25em; text-align: right; }
.legend .stray { background: var(--kind); box-shadow: 0 -1px var(--kind); color: #0a0d19; font-weight: 700; }

.spectrum { position: absolute; inset: 0; }
.spectrum > *, .spectrum .mark > * { position: absolute; margin: 0; white-space: nowrap; }
.spectrum .scan-stage { left: 1em; top: 0.7em; }
.spectrum .mark { top: 0; bottom: 0; }
.spectrum .mark b { bottom: 69%; translate: -50%; font-size: 1.3em; font-weight: 500; line-height: 1; }
.spectrum .mark small { top: 101.5%; translate: -50%; color: inherit; }
.spectrum .count-axis { bottom: 69%; right: 79%; }
.spectrum .mark-axis { top: 101.5%; right: 79%; }

.placed [role="tablist"] { height: 100%; gap: 0.3em; border: 0; box-shadow: none; overflow: visible; }
.stage .placed button[role="tab"] { height: 100%; margin: 0; border-radius: 0; color: #9aa5c7; }
.stage .placed button[role="tab"][aria-selected="true"] { color: #f0cf94; }
.placed [role="tabpanel"] { height: 100%; margin: 0; padding: 0; }

.placed button { min-height: 0; min-width: 0; height: 2.2em; padding: 0 0.85em; gap: 0.45em; border-radius: 0.5em; font-size: 1em; white-space: nowrap; }
.placed button:not(.primary, [role]) { border: 1px solid #39425f; background: #1a2038; color: inherit; }
.placed button:not(.primary, [role], :disabled):hover { background: #2a3354; }
.stage .placed button[aria-pressed="true"] { border-color: #e0b060; background: #3a3024; color: #f0cf94; }
.placed button svg { width: 1.15em; height: 1.15em; font-size: 1em; }
.placed button.icon { width: 2.2em; padding: 0; }
.buttons { display: flex; justify-content: center; gap: 0.45em; }

.jars { display: flex; text-align: center; }
.jar { flex: 1 1 0; min-width: 0; }
.jar p { margin: 0; }
.jar .kind-name { font-size: 1.1em; }
.jar span + span::before { content: "· "; }
.jar .buttons { margin-top: 0.4em; }

/* An unknown's figures are too long for one line. */
.unknown .jar p { line-height: 1.1; }
.unknown .contents { height: 2.2em; }
.unknown .contents span { display: block; }
.unknown .contents span + span::before { display: none; }
.jar button.primary { border-color: var(--kind); background: var(--kind); color: #0a0d19; box-shadow: 0 0 1.2em -0.2em var(--kind); }

.accounts, .accounts :is(div, table, thead, tr) { border: 0; background: none; box-shadow: none; font-size: 1em; }
.accounts table { table-layout: fixed; width: 100%; }
.accounts :is(th, td) { height: auto; padding: 0.12em 0.4em; border: 0; background: none; font-size: 0.95em; line-height: 1.3; color: inherit; }
.accounts thead th { border-bottom: 1px solid #2a3150; box-shadow: none; font-size: 0.86em; font-weight: 400; color: #9aa5c7; }

.advice { margin: 0.65em 0 0; font: italic 1.25em/1.3 Georgia, "Times New Roman", serif; text-align: center; text-wrap: balance; color: #f0cf94; }

.toolbar .mixture { margin-right: auto; }
.swatches { display: flex; gap: 0.2em; margin-left: auto; padding-left: 1em; }
.swatches i { width: 0.6em; height: 0.6em; border-radius: 50%; background: var(--kind); }

.trap-window { height: 100%; border-radius: 50%; cursor: crosshair; touch-action: pan-y; user-select: none; }

dialog, .floating-panel { border: 1px solid #39425f; background: #141a30; }
.help { width: 38rem; }
.help h2 { font: italic 400 1.7rem Georgia, "Times New Roman", serif; color: #f0cf94; outline: none; }
.help p { color: #dfe4f5; }
.help dl.shortcuts { display: grid; grid-template-columns: repeat(auto-fit, minmax(12rem, 1fr)); gap: 0 2rem; }

/* In the smallest windows that it's used for, the wide layout would fall just short of these. */
.wide .placed small, .wide .accounts thead th { font-size: max(0.86em, 9px); }
.wide .placed button { min-width: 24px; min-height: 24px; }

/* The window's height shows the trap and the chart. Unlike dvh, svh stays put as a phone scrolls. */
.stage.short { width: min(100%, max(568px, 178svh)); }
.short .placed { font-size: min(1.92cqw, 15px); }
.short h1 { font-size: 2em; }
.short .placed button { height: 2.4em; }
.short .placed button.icon { width: 2.4em; }
.short .advice { margin-top: 0.4em; font-size: 1.05em; line-height: 1.2; }
.short .toolbar, .short .moves { gap: 0.3em; }
.short .toolbar > button:not(.icon) { padding: 0 0.55em; }
.short .moves.finished > button { padding: 0 0.4em; }
.short .buttons > button:not(.icon, .mixture) svg { display: none; }
.short .jar .buttons { gap: 1em; }
.short .legend { bottom: 0.2em; font-size: 0.86em; line-height: 1.05; }

/* The picture grows to fill a very tall window, so the stage has to as well. */
.stage.tall { width: min(100%, max(34rem, 100dvh * 3.25 / 8.9)); }
.tall .placed { font-size: 3.05cqw; }
.tall h1 { font-size: 2.6em; }
.tall .placed button { height: 2.5em; }
.tall .advice { margin-top: 0.4em; font-size: 1.1em; line-height: 1.2; }
.tall .buttons { gap: 0.3em; }
.tall .toolbar > button:not(.icon, .mixture) svg, .tall .moves.finished svg, .tall .volt-axis span, .tall .jar span + span::before { display: none; }
.tall .toolbar > button:not(.icon), .tall .jar button:not(.icon) { padding: 0 0.6em; }
.tall .jar { line-height: 1.2; }
.tall .jar span { display: block; }
.tall .jar .contents { height: 2.4em; }
.tall .legend { bottom: 0.3em; font-size: 0.8em; line-height: 1.1; }

/* On a phone the legend is drawn tight, to cover less of the chart. */
:is(.short, .tall) .legend { right: 0.2em; width: 11.3em; }
:is(.short, .tall) .legend .kind-name { width: 3.4em; }
