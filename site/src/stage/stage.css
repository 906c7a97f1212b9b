.stage { display: block; width: 100%; height: auto; user-select: none; }

.sky-morning {
  --sky-top: #84c3dc; --sky-bottom: #fdeec6; --sun: #fff3b8; --sun-at: 380px 250px;
  --hills: #8db5ad; --depths: #5d858c; --rock: #b9794c; --grass: #92bd5b; --leaves: #3f8a4f;
}

.sky-noon {
  --sky-top: #56a8e2; --sky-bottom: #d5f0f5; --sun: #fffbe0; --sun-at: 570px 205px;
  --hills: #7ba6c4; --depths: #527898; --rock: #c98d55; --grass: #7fba4e; --leaves: #2c7d4b;
}

.sky-afternoon {
  --sky-top: #7db8b6; --sky-bottom: #fbd98e; --sun: #fff0b0; --sun-at: 620px 225px;
  --hills: #bfa274; --depths: #86705f; --rock: #a9643c; --grass: #bdb552; --leaves: #cf6a2a;
}

.sky-sunset {
  --sky-top: #b07ab4; --sky-bottom: #ffbd7a; --sun: #ffe6a0; --sun-at: 530px 290px;
  --hills: #a76a86; --depths: #6d4a72; --rock: #8f4f42; --grass: #8b9a52; --leaves: #3b6650;
  --cloud: #ffe9df;
}

/* The night is kept fairly bright, since black crows have to be counted against it. */
.sky-moonlight {
  --sky-top: #48599f; --sky-bottom: #97a6d6; --sun: #f7f4e2; --sun-at: 560px 222px;
  --hills: #4f5b94; --depths: #39426f; --rock: #5b4a63; --grass: #4f8273; --leaves: #1f5650;
  --cloud: #dde3f7; --starlight: 0.8;
}
