<style>
body { margin: 2rem; color: #1c1f24; background: #f7f7f5; font: 15px/1.45 system-ui, sans-serif; }
h2 { margin-top: 2.5rem; }
table { border-collapse: collapse; background: #fff; }
th, td { padding: .35rem .9rem; border: 1px solid #d5d5d0; text-align: left; }
.bad { color: #a4161a; font-weight: 600; }
details { margin: .6rem 0; }
summary { cursor: pointer; font-weight: 600; }
summary small { color: #5c6068; font-weight: 400; }

.screens { display: grid; grid-template-columns: repeat(2, min-content); gap: 1.2rem; margin: .8rem 0 1.6rem; overflow-x: auto; }
@media (min-width: 2500px) { .screens { grid-template-columns: repeat(4, min-content); } }
figure { min-width: 16rem; margin: 0; }
figcaption { font-weight: 600; }
pre { margin: .2rem 0; padding: .5rem; color: #dfe2e6; background: #1c1f24; font: 12px/1.16 "DejaVu Sans Mono", Menlo, Consolas, monospace; }
.bold { font-weight: 700; }
.underline { text-decoration: underline; }
.reverse { color: #1c1f24; background: #dfe2e6; }
ul { margin: .3rem 0; padding: 0; list-style: none; }
li { margin: .25rem 0; overflow-wrap: anywhere; }
li b { padding: 0 .35em; border-radius: 3px; }
.stopped { color: #5c6068; }

.clipped, .border, .shortcut, .untranslated, .missing, .figure, .table, .lost { color: #000; }
.clipped { background: #ffd54a; }
.border { background: #ff9f5a; }
.shortcut { background: #d3b0ff; }
.untranslated { background: #7fd4ff; }
.missing { background: #cfd3d8; }
.figure { background: #ff8fa3; }
.table { background: #9be3a8; }
.lost { color: #fff; background: #a4161a; }
</style>
