// A rough sketch of the counties, drawn by hand. As on many Norwegian maps, the north is set beside
// the south, so that the small counties can be seen.
import ../rules/weather { District }

pub const width = 585
pub const height = 403

pub table outline(district: District) -> Str {
  :finnmark  => "M420 80 432 61 452 51 458 65 473 44 491 35 494 50 481 85 504 45 506 70 519 35 532 40 530 66 541 44 561 50 579 64 563 80 541 79 559 91 579 91 581 102 567 101 556 117 551 129 548 120 555 109 538 94 529 83 514 92 504 92 497 108 495 136 483 157 465 145 451 155 439 151 430 136 437 124 442 101Z"
  :troms     => "M420 80 442 101 437 124 430 136 420 124 407 135 399 136 402 147 396 167 379 160 364 158 350 153 332 154 326 145 335 136 349 139 345 118 360 108 370 99 379 83 394 78 404 93 411 81Z"
  :nordland  => "M332 154 350 153 364 158 362 175 358 184 348 177 336 185 324 205 328 224 306 248 306 258 288 263 287 279 283 302 278 310 252 306 230 304 239 286 246 264 260 247 269 229 290 211 303 194 302 182 318 172 327 166 314 162 299 167 282 172 267 181 277 165 298 156 300 144 313 132 320 137 332 118 326 145Z"
  :trondelag => "M197 7 223 5 255 4 240 35 251 40 250 65 230 62 218 69 205 90 201 109 206 123 204 146 210 163 183 151 168 140 152 149 141 162 126 159 126 140 135 120 119 117 115 100 110 84 141 82 153 60 171 40 171 18Z"
  :more      => "M115 100 119 117 135 120 126 140 126 159 102 161 80 177 56 176 28 170 31 154 51 141 70 123 91 113 100 97Z"
  :vestland  => "M28 170 56 176 80 177 82 192 103 204 99 230 82 246 83 263 77 282 64 301 44 302 27 305 11 309 8 294 7 268 4 243 10 227 28 226 55 226 72 224 54 221 28 221 5 218 13 196 13 180 20 161Z"
  :rogaland  => "M11 309 27 305 44 302 64 301 67 308 55 328 54 345 43 358 45 372 38 381 24 369 14 354 17 339 30 337 30 322 7 330Z"
  :agder     => "M38 381 45 372 43 358 54 345 55 328 67 308 78 315 84 338 100 349 114 348 127 358 110 377 90 394 70 399 55 397 44 392Z"
  :telemark  => "M64 301 77 282 97 279 116 284 129 304 140 320 141 334 141 347 127 358 114 348 100 349 84 338 78 315 67 308Z"
  :vestfold  => "M140 320 147 311 157 310 161 326 158 343 141 347 141 334Z"
  :ostfold   => "M166 318 181 306 197 310 199 332 195 351 187 341 173 340 166 329Z"
  :oslo      => "M160 285 170 281 176 292 174 302 164 304 160 296Z"
  :akershus  => "M156 267 170 265 181 257 192 274 198 287 201 298 197 310 181 306 166 318 164 304 174 302 176 292 170 281 160 285Z"
  :buskerud  => "M99 230 115 242 134 259 148 257 156 267 160 285 160 296 157 310 147 311 140 320 129 304 116 284 97 279 77 282 83 263 82 246Z"
  :innlandet => "M210 163 206 194 217 203 226 215 222 231 210 234 220 265 218 284 210 295 201 298 198 287 192 274 181 257 170 265 156 267 148 257 134 259 115 242 99 230 103 204 82 192 80 177 102 161 126 159 141 162 152 149 168 140 183 151Z"
}
