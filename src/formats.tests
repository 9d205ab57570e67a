expect json.try_decode<Format>(`{"trace":{"unit":"cycles"}}`) is none
