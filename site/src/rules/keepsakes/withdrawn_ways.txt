1A 1B 1C 2C 2D 3D 3C 3B 3A 2A 1A
1A 1B 1C 2C* 2B 3B 4B 4A 3A 2A 1A
1A 1B 1C 1D 1E 1F 1G 2G 3G* 3F 2F 2E 2D 2C* 2B 2A 1A
1A 1B 1C 1D 1E 1F 1G 2G 3G* 3F 2F 2E 2D 2C 2B 2A 1A
1A 1B 1C 1D 1E 1F 1G 2G 3G* 3F 2F 2E 2D 2C 2B 2A 1A
1A 1B 1C 2C 2D 3D 3C 3B 3A 2A 1A
1A 1B 1C 1D 1E 1F 1G 2G 3G* 3F 2F 2E 2D 2C 2B 2A 1A
1A 1B 1C 2C 2D 3D 3C 3B 3A 2A 1A
2F 2E 2D 1D 1C 2C 3C 3D 3E 3F 2F
2F 2E 2D 1D 1C 2C 3C 3D 3E 3F 2F
2F 2E 2D 3D 4D* 4E 3E 3F 3G 2G 2F
2F 2E 2D 3D 4D* 4E 3E 3F 3G 2G 2F
2F 2E 2D* 3D 4D* 4E 3E 3F 3G 2G 2F
2F 2E 2D* 3D 4D* 4E 3E 3F 3G 2G 2F
2F 2E 2D* 1D 1C 2C 3C 3D 3E 3F 2F
2F 1F 1E 2E 3E 3D 3C 4C 4D 4E 4F 3F 2F
4B 4C 4D 3D 2D 2E 1E 1D 1C 1B 2B 3B 4B
4B 4C 4D 3D 2D 1D* 1C 1B 2B 3B 4B
4B 4C 4D 3D 2D 1D* 1C 1B 2B 3B 4B
4B 4C 4D 3D 2D 2E 1E 1D 1C 1B 2B 3B 4B
4B 4C 4D 3D 2D 2E 1E 1D 1C 1B 2B 3B 4B
4B 4C 4D 4E 4F* 3F 3E 3D 3C 3B 4B
4B 4C 4D 4E 4F* 3F 3E 3D 3C 3B 4B
4B 4C 4D 3D 2D 2E 1E 1D 1C 1B 2B 3B 4B
6C 5C 4C 3C 2C 2D 3D 4D 5D* 6D* 6C
6C 5C 4C 3C 2C 2D 3D 4D 5D* 6D* 6C
6C 5C 4C 3C* 2C 2D 3D 4D 5D* 6D* 6C
6C 5C 4C 3C* 2C 2D 3D 4D 5D* 6D 6C
6C 5C 4C 3C* 2C 2B 3B 4B 5B 6B 6C
6C 6B 5B 5C 4C 4D 4E 5E 5D 6D 6C
3C 4C 4D 4E 4F 4G* 3G 3F 3E 3D 3C
3C 4C 4D 4E 4F 4G* 3G 2G 2F 2E* 2D 2C 3C
3C 4C 4D 4E 4F 4G* 3G 2G 2F 2E* 2D 2C 3C
3C 2C 1C 1D* 1E 1F 1G 2G 3G 4G* 4F 3F 2F 2E* 2D 3D 3C
3C 2C 1C 1D* 1E 1F 1G 2G 3G 4G* 4F 3F 3E 3D 3C
3C 2C 1C 1D* 1E 1F 2F 2E 2D 3D 3C
3C 3D 2D 2C 1C 1B 1A 2A 3A 3B 3C
3C 2C 2D 2E* 1E 1D* 1C 1B 2B 3B 3C
3C 2C 2D 2E* 1E 1D* 1C 1B 2B 3B 3C
3C 3B 4B 5B* 5C 4C 4D 3D 3E 2E* 1E 1D* 1C 2C 3C
3C 3B 4B 5B* 5C 4C 4D 3D 3E 2E* 2D 2C 3C
3C 3B 4B 5B* 5C 5D 5E* 4E 3E 2E* 2D 2C 3C
3C 3B 4B 5B* 5C 5D 5E* 4E 3E 3D 3C
3C 3B 4B 5B* 5C 4C 4D 3D 2D 2C 3C
3C 3D 4D 4C 5C 5B 4B 4A 3A 3B 3C
