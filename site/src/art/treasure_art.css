.treasure { display: block; width: 100%; --trim: #e9bd55 }

.of-porcelain { --body: #f4f6fb; --pattern: #2f58a8; --trim: #7fa3dd }
.of-copper { --body: #cf7a45; --pattern: #7d3d1c; --trim: #6db3a0 }
.of-lacquer { --body: #b5271f; --pattern: #f0c25c }
.of-jade { --body: #62b58a; --pattern: #25694a; --trim: #cdebd0 }
.of-amethyst { --body: #9a68cf; --pattern: #e6d3fa; --trim: #d9dce6 }
.of-lapis { --body: #3157bd; --pattern: #f0c25c }
.of-silver { --body: #b9c1cb; --pattern: #636d7c; --trim: #eef1f5 }
.of-gold { --body: #eeb930; --pattern: #9a6710; --trim: #ffe9a3 }

.body { fill: var(--body) }
.trim { fill: var(--trim) }
.stand { fill: #96623a }
.wire { fill: none; stroke: color-mix(in srgb, var(--trim) 75%, var(--ink)); stroke-width: 3.5 }
.pattern { fill: none; stroke: var(--pattern); stroke-width: 1.6 }
.shine { fill: none; stroke: #fff9; stroke-width: 2.5 }
.jewel { fill: #ee3f62; stroke-width: 1 }
.jewel:nth-child(even) { fill: #5fe0d4 }
.chip { fill: #e3d5ba; stroke-width: 1 }
.crack { fill: none; stroke-width: 1.8 }
