// Digits from the owner's cases, for the tests of the report in main.tests.

// This has 16 lines of 64 digits.
pub const key_lines: List<Text> = [
  "M2UJOuVP016n91j2bDYYYNE4VyCmF3Ax2uFutLAQNQuhs84V0iQII9RKWD8QAK/P",
  "XOPG/7PVoIFIFZs1KfKUZmx9UaRxVMEHSsqJdelhxny0fAB0qF32Y4Ivt36tULiS",
  "QAo2MTgGuOXBCp3UkEgWZ9TF7RbQei98FGrzO6hqT8JwJh4FIld/s0LfSkS6XyqF",
  "r6hcaMQ7bXmAr+3meapB6TEWC2FLQ9u5T3gdHerjt6lWqiNCk/PfGI2n2f0ajHHQ",
  "cJQmENMX6WLBU8Oeozlc1AWEkGBDH5QbowQtqeyk3A5X6aNWZ+UCPAYT+bDEsQcW",
  "HnBhf06yROepI1SmDLxNhGmCwOYGATo1PJTflAHT8s6OJ2MkMsZRmwbIehBu0SqK",
  "Sm0w8oVLlwn/RBl9q3Wqs3xqoDES8vAl/fUv8mtxPdz21jaUxKnNdFrom7qBCJmV",
  "4pKG4Ul+9HHykSBJH4esjjZ6UFuc3+PaPp/J4I8yFm0ZxY0iKVWGKFbbqMNqk++Z",
  "92T9GIiRJIgeuK+wFFJUUF3Nv7PqWWZbsC4z8/wN16S7J+/XYDKgfgNV7YA1h72f",
  "2hGZMmfyDE+Y4HAmb7cRW/I0WoepdMtIv6aBgoDVNKikokgSGRbhzoV3OecxIlLb",
  "fxjmgYifvungDYizMeuAiwr5TjiJph1Y1FRvPs1obOhd8AwDyG6zS0wB3ldPPkQ4",
  "+cZPRGeFnQh/EGRs0so4QdE5fmDR3mBMI7+V1ajSlLR9OjfkEz67ar4/3SwKCU6o",
  "3I1xZX9cwx1m4YoqZzG77i2axamhziPaDXqP+Unojwa7tKkz5WAb+VewN8QdByIp",
  "v7vPTBbW0R3kOmIDEQviy2gLqcOMWWVhhT+BV+0XHtYWaY8rGTqykb71g29Yxbbn",
  "APRRO1QFmCO/YPxoayBikKaNMHKxTjtoN4f/at8FhBT+gaiWkenpEXcl60kSF4O3",
  "+z1ZGOVktggtVNMVAVHIqSAeRRsV26fD5p5chTUW/IZ8szNcTgZWJ1Fqxc5f+Lvv",
]

// These three each have five lines of 76 digits.
pub const tsv_lines: List<Text> = [
  "NqdCgcw//XxaHEu1wUIGJkX45foQy7ya1g4fENrbjjCsUlYEQiGh6T6l8CNPMD5XbLfmYuBFgKhq",
  "G9ySqmbpHvqGZr6xMqZMWED4WVasT1OewQf3JRG1XRuwwADrMVal3gXv1Wy/v38z7sc1Bs6HDz++",
  "C+CExASe5qV6CHEQBuIB6RT3zXVw3gqXZsKMbfrONMeO/d8aAtG/ZXuUB2gGLBkshC2K3mdW/VFJ",
  "+A0ZWG50tQdxdan2Hp+9VhXDT1EzUZz7moD2VjnMBkl/D322z+DUInnHO0vKtZaOJ8T3jmHM1Twf",
  "jgfEG4klq5TL65C4XXDjc2fB3aU8Jl8gGBUnuOr/gXADIrWDmvS7uStMJhcpUCq3CPWz7W/+pniQ",
]

pub const csv_lines: List<Text> = [
  "0/3MZB2dA9G76V1cyeqQdPKnuzkQgAkNZ8+PMhV3hgy2kDtyiWmEHEDisRupORI2TdeiuZ2RLQFz",
  "iFS12PfDmV13jJwC7RPoRUHKBdv/u6fPiDVdO7VK1IgVs24NFiOH0tjkF94QifpKy8D3S0m8v6YL",
  "ccFU26aZ1UCpgC3Gu9FuEoa0REOokQmGXzNbNmSAQza8OqPM+FK885aGHRlVYmSTc77TOxGFi5mz",
  "pSiNODKZH7YBX3ogSpGh+JzYSeZLpnmq6HamchSqQEi+/QUvUszhde1g9THoj7hS+6dJI2fyUEI5",
  "RxThobgj4ktnEWIU2mEejMI/Y2vbyg/6gaiFvuVph14FIInOcBkB8cDDor02ObnZ98whUjSLKoRN",
]

pub const xml_lines: List<Text> = [
  "klkHoPIbzdQdXgH1ZcBbWwubhMjrfzDlo1G7S+MOwaaD4oDYqPv6GzEWHDKI0zZ8/n+2Xn6w62BT",
  "u2X1Zo7AlbGf2NgJAS3rQqbeTxw+izR15l1KYUWjZWLC75xBWStifRq31zJmQesm1zCvF2MOhvzn",
  "oO+7Wc2wRl1guo7GFFto9CfS3Y8Praoo3Zo4QsuVsQi4XHnIT6zsvHBthSslMjTbbH1e0ZvS6TNo",
  "h3C134Hjz5PWPZr8FDYS00SGrtcpoJCREfHGjH/KVq6746zM3XWdWEUrpR79K8dzawM5sscNf/Yd",
  "jsfinyQwT9RwsjDTECwhRsN+mvwVVKlK1korRmKl4c1pNkjTLqUVgT1dw0RsCv9GqgXK/h4FbuOh",
]

// The base64 of 1,201 bytes.
pub const jpeg = [
  `/9j/4AAQSkZJRgABAQAAAQABAABLvL2eO3zszMCY/jDDJhm3Nb+fug0Xmd7/19bIC/EyFHfBYw9ugOAl7/Xv5LMeNYWT`,
  `g2UqIC7hAfvyP1aeOJ82nQUiTJ11dmkmEB9JU7JIBvwkkt2zWw5QT7C28VX2c5uDnupJX1PWMotfm0kELLJkCjvdQurA`,
  `zy0AamWvyfdvFf4PfjwvqodI3Jz6+MpOOEx7ockJoW2VTxWNNINf6Hlf5DVopU2Sq1LnmYGomBx5NEVMuPeEDRl+Wq7p`,
  `oI1QayYfRbgWdL84RokMulijn9L5jNiSVWro7I7j4DhoAsza0TlHKvJ5Nu5ex/dCLFNR+XVNq3CXbssrc0/sv0ewhYgj`,
  `vJ2cncRwfmdptd2TryDyCYZiFZCT8bYxzcKhkamUMoiq8Hu3DZOfn+SfL1rF1ZD3Y6mBPQa5GtYCumsGkAL4d3PKTSF7`,
  `JPQlrTKHq2ylUEC/0rhieZAAUyKsECKGQOREbWLpegvFDzR8smUoukN7f1TX4Ad50l/Xnt1eTgJ+Z2oirsQAo6RiJSNB`,
  `2FXI6HCa/IFsjf26vtD5YEuTG+OYvmHj5npVF5dhVGiWXXGm8L/gxhqbGCPlOm1R06TsZvQho3ZzN6kyiah2nlztoxF0`,
  `b0TD5dSqYdLql96899ommfky3i2vsOtt3VrXPDoDS2dhWCKHCmGgq5a9aggC225l13Ki6VQxt2apUHQ7nDGC/8wkjrbu`,
  `rJzeAu/JYzMAmPz9ErAM9J4MK2n+GVWL4kLbnBb6Y0UPtYG6YP9ojvXz1xYwE16NjpcYaDvGs+O2rEs1CS/+8fGtiIjN`,
  `hDuN+VLiclWWsEOIq7+qHD7a0EZmvaRa7aWMLIWxL8s1ovb0qsrIzK0dy+RHXjIHOGa5NjWe5du1quuXa6DU1maJ21C5`,
  `egN0HKVn9dgjYexZiswOn09ApIZd3yVtBi2ttpk00y2PRWAJ15y+1tywKikpjx4AV2b+hzkEM+7AJVYfW1//J/iNiKUc`,
  `9Tv/Y+6Yt5H3oSsDWqnIQ0wSph8s8JJK3e9T4FVEtAjWN0hHatBmTazB5v3446wQ8WkweW2ejGtE1rDlDU8/fz/pahR/`,
  `ilMoZI5H8Iij0Zt9+lDjoqS0nuVg7hkONMbzP62uSKKKYJmbM//LZKjxInkHNXbHP4xL0QHiKgoJKXTKSfHZ+bRN32jn`,
  `T8MsY6we/5ujLLsMU3td/jBenkq9OwN94fF8ad5GAe6KM1LHZV7u4IUNDPHdNLZBUxd90x6BkGQHm6haUYmqGzcCPXLW`,
  `PlU/KzJAL7KUqQWNz4hZnx7xEfb2iKmUg0qdFwITmpG8O8xvSu88eP7E1Pu2pWz5eprBzPXB/RMZXmg3a++iTxDERW7e`,
  `sn9sFIwDk11RjCEO8lmyXXDuQnt7ju7wYO1gq54qGzkuB81jdCFpgnN1jjIR8eVk1A0TnEmEMEGp60cUpsznO30tKTa9`,
  `NeNECjqNiKU8eIThA4ID8uHqNMeT9X/6eKSpIwmkIB2EByaHQWoEyhE2eqzBBlBVqkPMbRmaQFIrIEQVU+k8p3ODa6WQ`,
  `dVC24ruxpYTHgqGz89hUBSjFW0SuqoJxGPalaA==`,
].join("")

// The base64 of 900 bytes.
pub const png = [
  `iVBORw0KGgoAAAANSUhEUlm6hJQ4Ppqi1fviljwoa6eSFWsJFfg54dT8ZTVlasaQI/GGvcCxin1m+9UXDpBGXmTATqk1`,
  `O6O1pGmO+tR5+xOOeUk4NeFH0AR63Ur6m9EHIVT1vKZPTasAh4PkDS1CazfvuTWLESXw6bMMAMwq2v+ZTaWus9u8uefk`,
  `OrugwD54EhYbCgcJfWryp4p5v1nCCTNrvX2ULvVzYlVO23+Q6pwdH/CrFEXT/HL2QzZnp3I6idkd8L2BAM6KMAi2m3r3`,
  `1uFKWuIzV1jxxV1i/Pn+AXvyCDtbuG9NQqcHtiq1VvmL8c3JjxvMHZpus6vB8O6EX5Nupnd+YUKEMJnT3+6ZyCMjRCQC`,
  `GhEFuKdVa2M5bYcM/C83sBwg0X3XYuHTp/6s0Eq0gL3giMCKAWSjvsx89dzT1r25w7oBD64j8VcX+aH6t/1IxCwm5WFt`,
  `cYnDqK3CWzbkHzgomcGMnOOXA9lRgl/WouH0ysdfPOZJu0u0r/rZLwyc2bA+JYIDfLcw4DxPOrx2eNuDWcEGRKD3VjlI`,
  `H5gUugYV+F2AZNzgvE15LCdhznk5iJ75PH9QA1NZ2x7K4K79efZftqYn5/BdGExi5KgO3tkcXbsPjsjqu2QR9e+0qXoT`,
  `nOZc5SOGiVnHceWfsdEq7PdToiiAGagQPFX6U4anFL2AQVEOR6PZF+se5AbdGz9VT2I31IOYqzfSC8W8K0NdKQS4Zq9A`,
  `UbhIx+JQ3qw028vEliOOjvtZ0lUizbM6O8t/DXhSwqTxIxectkCnyCv4FQQR5LX8LeZz1PMTBf5Mhu2exJaVM4DntqY4`,
  `BExZb+4iAwBv+Wz0vkrgSQl1xOa3G/E1HI+5PYUFCo1CVWaejriYHp3smJmuQF9mxNvljYtn00ZJiJQ3C1Csviebdphd`,
  `ybwkygQBKJVaW/jl4WK9TR4V58bMco+ml8paJhMiScmAtRFvlU0ueBc0bY7ASPw6//wv8t2EWNybPyi/wTcC7zpkkZ71`,
  `K/uFvicTIeZFer1XJAEUsjHzC5jNZSIlAS4Af+VXKYaevX0Jbjfj9WvtykThjsFHFWHU3XxTae2HvdMuI0DQjLEFto5T`,
  `saFBTp7CSBHPKgN36/YxByWYgMxeruWhuUzmkwNIvCoI+BfpOJHmnlhkpfti+OXzRFRiyrz4Y1Mi9t7+jVx0aMMqQdqC`,
  `1vW3`,
].join("")

// Its padding is %3D%3D. Inside is JSON with a hash, and two base64 values that write / as \/.
pub const cookie = [
  `session=eyJpdiI6InlEUnZpbjFpMktcL3FYNkozUU9GNFJRPT0iLCJ2YWx1ZSI6ImVCK05qaHZzak54V3RVQU40ZWo5`,
  `UHJITFpoMUhWOGV4S0VhdlYwQnE5dWNwbkQrdjkxTFdNRHZvem42XC8zWU13MU40ZEVSSzZBOWNkTFRlXC83QVBmQmVj`,
  `eW1KZU1JWWx6TmsycVN4emZ0TkpCRzA4djR3QThKdkFQcVFSOHJubHUwOFZ3eDZWRThQUFNVRlNCQ205aWJSckVVcElD`,
  `M3VsZ0lEeVE0dVVkSVF3TDRDbEtWVlBBWHFSWGZwdzRxc2lrMXNWZmJHNklYRkpmWEVaeG5paG01ZUcyanBRZ0xsZnVG`,
  `ODRuVjFlU2FZbmhrd1hhT3VmTHRxNWVTS1Eza2tmdmJhXC9aQ0xtbTRlUWJJUkdHUUhzcm95cmEya3BtZ2w0OG5zeGZY`,
  `VTBmbXpMN1NPYUk2Nm5Bb21zWGNKa3BUQUNtdlVMdjRWamVBVkF2RUg1Q0Fwc2JZREo4MFA2cnQ5VFN4dEo3NmErXC91`,
  `NE8xU2hPSXJCNGtXZmNEUVVSUE1JSXZXMXV1ZXdvWklwcllKS1ZTdURqSlVDTGplRGJVODR1WHVEV0RXdHpoZkhUTEt3`,
  `YXl0TWNcL05HZWFPbEVUdTErcFJYSE9kaW42K1ZLZzFBZmxFZEJTYnFyOTZxdGZYYXZPcXZNb2VjbWlwd3hFbk1KR3hv`,
  `aGJZaGJ6bHhQb3B2MkZ1a2oyV05xVkozbDVVcVFrd0tWK0Z6cFlWWnJTaVV5VVlqODA0TkRVaHJhcEFTd3FpUDRYYXBP`,
  `Q3VYU0d0VTMyTUZmRTVHZU1SblRNbUVBMzJsdFdHc2NDZDJFNWM4bWtTU3RxcHJUY1kwYXF0WWJ5ZE82S3UxcFwvYlpa`,
  `WU4raEdhNm1EUzR5NWxSSWRBZzYxd0xPR2FkXC9WNFAyYlBnY3pYc211MXFkSWlcL2sweDRvUjRkWGJJbWZMcno0VXhE`,
  `eVN1M3hJQXVTVGpqTE95bURvRjFLdEpcL0pobEQzVkhTZ0FiVm1xMVE5QXl1SFIyUURORXNVYkxIRnpvalFGWkJPczdD`,
  `d2N3anh0ZFlrQVgzVXhpTm9cL0d5TGt3V0dJS3B0dXZJS20xQ1NLT0YwanRzNzIzXC9BdTBhNEVaQzVBUWJMdjZ0UUha`,
  `eVZ0YXdkTVVJZkMwVmNwZ0E9PSIsIm1hYyI6Ijk1MDAxOGJkY2QwOGNiYWM0MWMwNWY3YWI3Yzc1OTE4MTYzYThiMTgx`,
  `NjhkODFhMTkzZWU3NmE3OTgzODYzY2IifQ%3D%3D; path=/`,
].join("")

// Each of these twelve has a ULID, a UUID and a hash.
pub const paths: List<Text> = [
  "/users/01HZGX7KPH4GERR359Y8MPFQ88/albums/86e28cbe-b0d2-40e1-8882-1d7282acb65b"
    + "/972c1abd32c0823556c2bce2c8a78e43.png",
  "/users/01HG9ZC7G0YKZSVP8SXKRW56C6/albums/649c1815-40d6-4046-881b-a838559c57de"
    + "/d57dc31d5f1e02af007c1c329f85c5cc.png",
  "/users/01HA53QMSB8XGTSHV0S7EZ5KET/albums/2864fff2-6752-4ca8-9d04-4f4c6911e4ff"
    + "/5d709f85f3f7383caff11ead6e93fe24.png",
  "/users/01H1ZDDMECMCQDZKMBFPG134AF/albums/9f888fc1-f8db-4984-b721-590754cc5239"
    + "/64d4f79019524271831bc404af20ee9d.png",
  "/users/01HJEH224CMF2M9ZFAK66WH3ME/albums/2e22a273-769d-42d5-b44a-6a2e82192b66"
    + "/30ba275a8d15f14b1621044810eaf442.png",
  "/users/01HCENHSMWM4B7FRE4C1Z76Z22/albums/a383c88e-0f1b-409d-acb6-149287ec46bd"
    + "/ddec376cebc069fd9bdce5c3f979aa4c.png",
  "/users/01HJGXH3F0Z2WW4S3D6N2JDHCQ/albums/c99b9f18-b265-4ae1-9fb1-177283fa22ba"
    + "/b26b9e9a0f337d91016afd3de5b5d26e.png",
  "/users/01H0CN7ZR9C6GNPBDKTVGJQW7B/albums/715ebf03-a3b3-459c-abf9-313d168e155d"
    + "/91c268d697c05657d4aae51b2a9dc6da.png",
  "/users/01HSAQ3YMQRVATGN33AQ9CFS5D/albums/627db6cd-5e48-4132-b0c4-b6f6f3ff0cc5"
    + "/605c83c2671f504de8d24b0e46841c3d.png",
  "/users/01HGNB5X1V9CHHJXGFP1E21Y5E/albums/67430fc3-2169-412e-8967-da56aa14ea53"
    + "/49bcb173de10d9af7a57c48e0607be2b.png",
  "/users/01HXDZD1SSREAJ6VNGDSNSTM0R/albums/256e0588-0c41-4d37-9906-eb03683f2db9"
    + "/86836921d1b2bcb9e2e6207d5f81d68a.png",
  "/users/01HFPK7B2ADR1W3SQA4E61XCJJ/albums/3c2573d1-1a5e-4d96-8aa2-79158948896f"
    + "/ea23ceb984f4ea7b2b81c83bcb1de75b.png",
]

// This writes / as %2F in its first half, and as %2f in its second.
pub const two_spellings = [
  `Qk5bYKgS7g0LmKUer33hMh9OUkkWUZHazV+bUC6%2F2ATxJ1dq57smWPZg67mo%2F0HsD8lrO7cCJ49sntXA4UzMNKc9`,
  `o0fATM0B8ijZtOCDi7VTbCBCDrHbT6frGiG2ThqrYo9nAXG592PXHmLaN4c7lTC4Bd9+l1ltJUu3qVa%2Fv%2Fi6VaQe`,
  `l%2FjapNw+P1MY45a4FH5ITyzcWxA6kREJWgncsXvL2bkedgpwuPlXloHjc20Ae3Q7Rounkc3TWAp72qy8pJO7TqqhAn`,
  `BRqSgJrKEmqvcNLg8nqLd+W3Ihf2j72KoWGfovmsptcywt79z2MCaho+JZkcy6FbAZxrPa3iFaau1phvRfR5VYhAnRPi`,
  `w%2F9T9wwcQMC3V7SeUgV9o4EIWYt1aHlydSD3ThfKdnHuNDmliFDpLH5uxjZXkhqkU1GhotJZYEKtrIdqOtYOhdCTxP`,
  `W2YL5yuyXleZ7RBUaAVqdRQ2P721FgA8qG5NuBUE4PW88EXJN0B2rqm0Lxh4w625aKg%2FzWKxKen16grItGfzF93+q3`,
  `p%2FLiZA4uwIoP6g+axZvpafhjQP+%2FbjV1DzwPa0GoVeMZ8xfQd%2F%2FvtYvow00yhj%2f7JKcEfRI3BVc8W2MY%2`,
  `fgxSCimgqUcDT6RDzL2N3hJWZOaaOqoX%2f0O8B9fu0lUH9DXA2COgmOVQHNt1h9LXO2PL1Ua%2frQf6HHdPzq6jVxkY`,
  `4yiM7XkrlGWm2OTWzy6Ekizw3yJocWJSv+enwSuSxdGZuCGU3SEbtZcCKiNMsSYfi3AGz50LatHAqxD2Uc3Z1BgzN8Ar`,
  `Eu7NilyRSXhQMcM4fjXdjkCUXieAucrhu+xopiSwfxLA5itW%2fNjerkO6RLxJXjpHOsJqxPnG6lgF8VGF5Kb55Tn5a+`,
  `EV7tFpZjHyubsfcYHcMBR7a0Uk%2f7PcVeXuHKEYjt0X2kjG7lqU3LlfzGiiFBGosvm%2f5CtAQGbjVPzb3tLLd3N86K`,
  `UlO4uTYnpaBcMRGITcYAMIZb+Ti8l2Pdm0je5ZsvGn7L0mzx2gpPP5FJ2gcZ6ZojPbC4W8mWAEmuHzhOlOqMqMS+WIfX`,
  `NWebwbdYcLG2Yjj2l7umWdr+bpfaOBPdSiWa0IHlGiLI7UJJ8XdI2bK14rPYfZUSaw3MDOAEvOddraRrPkanUpZWwVIp`,
  `bGt3IfQP0wV7XIsf6SRm8aHhl5V+3zNWLJhb7H6y`,
].join("")

// This writes + as \u002B, and ends in the middle of one.
pub const broken_escape = [
  `FWnSv1ekQFoFzzTVp9G4fNrA1/BQ\u002BlE4bzf25ScfnNK9TjijDi\u002Bo1kAhgIbs/gC0W8KWFqNmaYcFjMdF3H`,
  `WeSipuj71hqOJUhPUGgbAw\u002BjJhnRD/OhIMusGMBw9J8oFvt4EE7B09wl5ovzPvnTxdPCGn/vZdSb0CqZmth3Z9H`,
  `M76u8sA/k9FhcX6Aq6nUhPPOnpD8D80T8Udjej\u002BsYvV29USc5ExbdBoRKTAIZn5i\u002BCRghWPU2GWl4qZWOw`,
  `HmyI/SKBP/8KPopkuq2TsG0afbbgFRiPUD5usoU8b9xQcWxJh6oX8IvWmCwH\u002BN7\u002BNITN1LVZBf7r3RwoJ\`,
  `u002BcAuATOf9loaQOf\u002Bf3CfbpippdUIJpdWy52vXzVbaQRw7p8oU5iyjbddqhG8GhPXmnrX\u002`,
].join("")

// The hex of 70 bytes.
pub const short_hex = [
  "c3aa2403bf463678e52bc61c0efd93c34afd9064a7160f24b1ba11af23a0130ba93f81",
  "23fbba44f3f619c91cc8a903893866573b848a25b6db94f1c11047bc230416bc2551fb",
].join("")

// The hex of 510 bytes. Its first 17 digits are all decimal.
pub const hex_with_decimal_start = [
  "202701080200012345e949bbd2c447a0808c183a9979d840f67cff622dee72d3bdd20218907d97cbb14ce",
  "9f72c57bac867f319e69e0397634406110ffdf2fd497f825d617daf53e1e6cbc360561f72ec5b7db96f04",
  "a473ee3f3742767e4b86e57b3bdd03253adb73455288f544128566489bd695d4f99cb98884682f435c61e",
  "3f0256d8359f6256b9e6768837ad1c956a7611bc950f43a8a91631218ca4a15f0f7a8128f4b843330d4ae",
  "bb3d680490d2e4f51025be65b7e22850630343ec1ca256a321fd6cbb0cacb24a72dfdb78a5c605c4fc607",
  "417d0b1626f62bbcece8fe87228e4cdedc5e4d70a8cfb1a6e95d12cfea60e637307d2e35219aedcb1f26b",
  "16e9c5ed5bae6a1125ecba79d318219a554821011a4e6579ed167641c38b5866a7b37129a0aecf26d431c",
  "c10456e6821a4bfd7c975544ee679243236b6508d1587be94c92a5141298a6b3720fd6250efe50fc4b19f",
  "6e96c9136105ef7f941b0cfbfa66956fe540566187e7333caf754c1c585896a4e3c6f7ce5a4df212d28b2",
  "548fad32ae9fd6399befa5c7ba8b313b9bd62704adacd6638a4b1b2df1174cac6f2c07c15a31baa95c072",
  "9c7c7eb3f693ccb30aaf4995365ee5f259a03b24d7cfff43b347c185f2a69ab6b27306686a7e94824dffb",
  "e8a7563a4e9b7d3aa6e5cfd7d66006ddfd193487e29498673232c62e1d9ec66d7444a8dd339a83f0cc7c5",
].join("")
